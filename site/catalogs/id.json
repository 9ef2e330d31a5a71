{
  "deps/extra/data_table/data_table.Say.table_search: Search": "Cari",
  "deps/extra/data_table/data_table.Say.table_filter: Filter by {column}": "Saring menurut {column}",
  "deps/extra/data_table/data_table.Say.table_filter_in_use: Filter by {column} ({count, number})": "Saring menurut {column} ({count, number})",
  "deps/extra/data_table/data_table.Say.table_yes: Yes": "Ya",
  "deps/extra/data_table/data_table.Say.table_no: No": "Tidak",
  "deps/extra/data_table/data_table.Say.table_number: {n, number}": "{n, number}",
  "deps/extra/data_table/data_table.Say.table_reset: Reset": "Atur ulang",
  "deps/extra/data_table/data_table.Say.table_columns: Columns": "Kolom",
  "deps/extra/data_table/data_table.Say.table_resize: Resize {column}": "Ubah lebar {column}",
  "deps/extra/data_table/data_table.Say.table_sort: Sort by": "Urutkan",
  "deps/extra/data_table/data_table.Say.table_unsorted: Default order": "Urutan bawaan",
  "deps/extra/data_table/data_table.Say.table_ascending: {column}, ascending": "{column}, naik",
  "deps/extra/data_table/data_table.Say.table_descending: {column}, descending": "{column}, turun",
  "deps/extra/data_table/data_table.Say.table_sort_rank: {column}, sort {rank, number}": "{column}, urutan ke-{rank, number}",
  "deps/extra/data_table/data_table.Say.table_blank: (blank)": "(kosong)",
  "deps/extra/data_table/data_table.Say.table_loading: Loading…": "Memuat…",
  "deps/extra/data_table/data_table.Say.table_no_rows: Nothing here yet": "Belum ada apa-apa",
  "deps/extra/data_table/data_table.Say.table_no_matches: No results": "Tidak ada hasil",
  "deps/extra/data_table/data_table.Say.table_no_matches_hint: Try other words, or fewer filters.": "Coba kata lain, atau kurangi saringan.",
  "deps/extra/data_table/data_table.Say.table_clear_filters: Clear filters": "Hapus saringan",
  "deps/extra/data_table/data_table.Say.table_select_row: Select {row}": "Pilih {row}",
  "deps/extra/data_table/data_table.Say.table_select_page: Select all rows shown": "Pilih semua baris yang tampil",
  "deps/extra/data_table/data_table.Say.table_select_all: Select all {total, number}": "Pilih semua {total, number}",
  "deps/extra/data_table/data_table.Say.table_selected: {count, number} of {total, number} selected": "{count, number} dari {total, number} dipilih",
  "deps/extra/data_table/data_table.Say.table_clear_selection: Clear selection": "Batalkan pilihan",
  "deps/extra/data_table/data_table.Say.table_showing: {first, number}–{last, number} of {total, number}": "{first, number}–{last, number} dari {total, number}",
  "deps/extra/data_table/data_table.Say.table_page_size: Rows per page": "Baris per halaman",
  "deps/extra/data_table/pagination.Say.pagination_pages: Pages": "Halaman",
  "deps/extra/data_table/pagination.Say.pagination_page: Page {page, number}": "Halaman {page, number}",
  "deps/extra/data_table/pagination.Say.pagination_number: {page, number}": "{page, number}",
  "deps/extra/data_table/pagination.Say.pagination_previous: Previous page": "Halaman sebelumnya",
  "deps/extra/data_table/pagination.Say.pagination_next: Next page": "Halaman berikutnya",
  "site/src/checking_parts.Say.accept: Accept {sheet}": "Terima {sheet}",
  "site/src/checking_parts.Say.send_back: Send back {sheet}": "Kembalikan {sheet}",
  "site/src/family_report.Say.downgraded: {from} bought as {to}": "{from} dibeli sebagai {to}",
  "site/src/family_report.Say.lost: {grade} lost": "{grade} susut",
  "site/src/family_report.Say.extra: {grade} beyond what we weighed": "{grade} melebihi timbangan kita",
  "site/src/load_history.Say.entered: {name} entered the buyer's weights": "{name} mencatat timbangan pengepul",
  "site/src/load_history.Say.corrected: {name} made a correction": "{name} membuat koreksi",
  "site/src/load_history.Say.closed: {name} saved the buyer's weights and closed the load again": "{name} menyimpan timbangan pengepul dan menutup muatan lagi",
  "site/src/load_history.Say.reopened: {name} reopened the load": "{name} membuka lagi muatan ini",
  "site/src/load_history.Say.buyer: {name} changed the buyer from {was} to {now}": "{name} mengubah pengepul dari {was} menjadi {now}",
  "site/src/load_history.Say.date: {name} changed the date from {was} to {now}": "{name} mengubah tanggal dari {was} menjadi {now}",
  "site/src/load_history.Say.weighed_in: {grade}, weighed in: {was} → {now}": "{grade}, timbang masuk: {was} → {now}",
  "site/src/sale_fields.Say.weighed_in: We weighed {weight}": "Timbangan kita {weight}",
  "site/src/load_history.Say.weighed_out: {grade}, weighed out: {was} → {now}": "{grade}, timbang keluar: {was} → {now}",
  "site/src/load_history.Say.price: {grade}, price: {was} → {now}": "{grade}, harga: {was} → {now}",
  "site/src/load_sheets.Say.take_out: Take out {sheet}": "Keluarkan {sheet}",
  "site/src/load_sheets.Say.others: {count, plural, one {# sheet is} other {# sheets are}} from other volunteers.": "{count, plural, other {# setoran}} berasal dari relawan lain.",
  "site/src/loads_screen.Say.title: Load {id}": "Muatan {id}",
  "site/src/sheet_parts.Say.title: Sheet {id}": "Setoran {id}",
  "site/src/materials_screen.Say.change: Edit {name}": "Ubah {name}",
  "site/src/people_screen.Say.change: Change {name}": "Ubah {name}",
  "site/src/materials_screen.Say.add_grade: Add a grade to {family}": "Tambah jenis ke {family}",
  "site/src/people_screen.Say.let_in: Let {name} in": "Izinkan {name} masuk",
  "site/src/period_report.Say.load: {load}, {buyer}: {downgraded} downgraded, {lost} lost": "{load}, {buyer}: {downgraded} turun kelas, {lost} susut",
  "site/src/sheet_screen.Say.accepted_by: Accepted by {name}": "Diterima oleh {name}",
  "site/src/sheet_screen.Say.sent_back_by: {name} wrote: {reason}": "Pesan dari {name}: {reason}",
  "site/src/to_do_list.Say.sent_back: {sheet} was sent back": "{sheet} dikembalikan",
  "site/src/to_do_list.Say.to_check: Check {count, plural, one {# sheet} other {# sheets}}": "Periksa {count, plural, other {# setoran}}",
  "site/src/to_do_list.Say.to_bundle: Bundle {count, plural, one {# sheet} other {# sheets}}": "Gabungkan {count, plural, other {# setoran}}",
  "site/src/to_do_list.Say.to_let_in: {count, plural, one {# person is} other {# people are}} waiting": "{count, plural, other {# orang}} menunggu",
  "site/src/totals_parts.Say.of_weight: {share} of {weight}": "{share} dari {weight}",
  "site/src/weight_input.Say.in_doubt: That could be two numbers. Write {whole} or {decimal}.": "Angka itu bisa dibaca dua cara. Tulis {whole} atau {decimal}.",
  "site/src/sale_fields.Say.weight_of: Buyer's weight for {grade}": "Timbangan pengepul untuk {grade}",
  "site/src/sale_fields.Say.price_of: Price per kg for {grade}": "Harga per kg untuk {grade}",
  "document: Weighed In, Weighed Out": "Timbang Masuk, Timbang Keluar",
  "text: Keep mine": "Pakai isian saya",
  "text: Use theirs": "Pakai isian mereka",
  "text: This changed while you were editing.": "Ini berubah saat Anda mengubahnya.",
  "text: This isn't valid.": "Isian ini tidak sesuai.",
  "text: Enter a whole number.": "Isi dengan bilangan bulat, tanpa titik atau koma.",
  "text: Enter a date.": "Isi tanggalnya.",
  "text: Choose one of the options.": "Pilih salah satu.",
  "text: Part of this form may not have loaded. Continue anyway?": "Sebagian formulir ini mungkin belum termuat. Tetap lanjutkan?",
  "text: This form hasn't finished loading. Please try again.": "Formulir ini belum selesai dimuat. Silakan coba lagi.",
  "text: This page changed before you could answer “{text}”": "Halaman ini berubah sebelum Anda menjawab “{text}”",
  "text: Signing out. Please keep this page open while your changes are sent.": "Sedang keluar. Biarkan halaman ini terbuka selama perubahan Anda dikirim.",
  "text: You're signed out on this device. Waiting for the server.": "Anda sudah keluar di perangkat ini. Menunggu server.",
  "text: There's nothing at this address.": "Tidak ada apa-apa di alamat ini.",
  "text: That wasn't saved, because the server can't be reached. Please try again.": "Tidak tersimpan, karena server tidak dapat dihubungi. Silakan coba lagi.",
  "text: Something wasn't saved, because you were being signed in or out. Please try again.": "Ada yang tidak tersimpan, karena Anda sedang masuk atau keluar. Silakan coba lagi.",
  "text: {reason} An earlier try may have been saved, so please check.": "{reason} Percobaan sebelumnya mungkin sudah tersimpan, jadi silakan periksa.",
  "text: Part of it may have been done, so please check.": "Sebagian mungkin sudah dikerjakan, jadi silakan periksa.",
  "text: That wasn't saved, because this has changed since you opened it. Please check it and try again.": "Tidak tersimpan, karena ini sudah berubah sejak Anda membukanya. Periksa, lalu coba lagi.",
  "text: A change wasn't kept, because its item has been closed, replaced or removed.": "Ada perubahan yang tidak disimpan, karena datanya sudah ditutup, diganti, atau dihapus.",
  "text: Waiting for the server. Please keep this page open.": "Menunggu server. Biarkan halaman ini terbuka.",
  "text: This page couldn't be brought up to date. It will keep trying.": "Halaman ini belum bisa diperbarui, dan akan terus mencoba.",
  "text: It will keep trying.": "Akan terus dicoba.",
  "text: That was saved, but this page couldn't be brought up to date. {reason}": "Sudah tersimpan, tetapi halaman ini belum bisa diperbarui. {reason}",
  "text: A change made by the previous account may or may not have been saved.": "Perubahan dari akun sebelumnya belum tentu tersimpan.",
  "text: Your last change may not have been saved before you left. Please check.": "Perubahan terakhir mungkin belum tersimpan saat Anda pergi. Silakan periksa.",
  "text: Your last change wasn't saved before you left.": "Perubahan terakhir belum tersimpan saat Anda pergi.",
  "text: There have been too many tries. Please wait a while, and try again.": "Terlalu banyak percobaan. Tunggu sebentar, lalu coba lagi.",
  "text: Your earlier try was saved, so this one wasn't sent. Please check.": "Percobaan sebelumnya sudah tersimpan, jadi yang ini tidak dikirim. Silakan periksa.",
  "text: Your earlier try may have been saved, so this one wasn't sent. Please check, and try again if you still need to.": "Percobaan sebelumnya mungkin sudah tersimpan, jadi yang ini tidak dikirim. Periksa, lalu coba lagi jika masih perlu.",
  "text: That didn't get through, and wasn't saved. Please try again.": "Tidak terkirim dan tidak tersimpan. Silakan coba lagi.",
  "text: This page is out of date. Please reload it.": "Halaman ini sudah usang. Silakan muat ulang.",
  "text: That was saved, but this page is out of date. Please reload it.": "Sudah tersimpan, tetapi halaman ini sudah usang. Silakan muat ulang.",
  "text: That was saved, but the server's reply was lost. Please reload the page.": "Sudah tersimpan, tetapi jawaban server hilang. Silakan muat ulang halaman.",
  "text: The server isn't answering, so your change may not have been saved. This page will keep checking.": "Server tidak menjawab, jadi perubahan Anda mungkin belum tersimpan. Halaman ini akan terus memeriksa.",
  "text: The change that this page was checking on was saved after all.": "Perubahan yang tadi diperiksa ternyata sudah tersimpan.",
  "text: That was the same as your earlier try, so it's been saved only once.": "Ini sama dengan percobaan sebelumnya, jadi hanya disimpan sekali.",
  "text: The server refused to sign you out, so you may still be signed in.": "Server menolak permintaan keluar, jadi Anda mungkin masih masuk.",
  "text: The server didn't answer. Please try again.": "Server tidak menjawab. Silakan coba lagi.",
  "text: You're signed in now. Please try again.": "Anda sudah masuk. Silakan coba lagi.",
  "text: Done": "Selesai",
  "text: Some changes haven't been saved. Sign out anyway?": "Ada perubahan yang belum tersimpan. Tetap keluar?",
  "text: This page has changed, and your text may not have been saved. You had typed: “{text}”": "Halaman ini berubah, dan tulisan Anda mungkin belum tersimpan. Tadi Anda mengetik: “{text}”",
  "text: Dismiss": "Tutup",
  "text: Enter the year in full.": "Tulis tahunnya dengan lengkap.",
  "text: That could be two numbers. Write {whole} or {decimal}.": "Angka itu bisa dibaca dua cara. Tulis {whole} atau {decimal}.",
  "text: A row": "Sebuah baris",
  "text: {row} was removed while you were editing, and you've changed it.": "{row} dihapus saat Anda sedang mengubahnya.",
  "text: {row} changed while you were editing, and you've removed it.": "{row} diubah orang lain, sedangkan Anda menghapusnya.",
  "text: These were put in another order while you were editing.": "Urutannya berubah saat Anda sedang mengubah.",
  "text: This changed to “{text}” while you were editing.": "Ini berubah menjadi “{text}” saat Anda mengubahnya.",
  "text: This page changed as it loaded, so nothing was done. Please try again.": "Halaman ini berubah saat dimuat, jadi tidak ada yang dikerjakan. Silakan coba lagi.",
  "text: Some of what you typed was missed while the form was busy. Please check the form before you send it.": "Sebagian ketikan Anda terlewat saat formulir sibuk. Periksa formulir sebelum mengirimnya.",
  "text: The form was busy, so it didn't take what you typed: “{text}”": "Formulir sedang sibuk, jadi ketikan ini tidak masuk: “{text}”",
  "text: The form was busy, so your last press didn't count.": "Formulir sedang sibuk, jadi tekanan tombol terakhir diabaikan.",
  "text: This is required.": "Wajib diisi.",
  "text: That changed just as you pressed it, so nothing was done. Please check it and press again.": "Ini berubah tepat saat Anda menekannya, jadi tidak ada yang dikerjakan. Periksa, lalu tekan lagi.",
  "text: Please sign in.": "Silakan masuk.",
  "text: The server refused that.": "Server menolaknya.",
  "text: Something went wrong.": "Terjadi kesalahan.",
  "text: The server can't be reached. Please try again.": "Server tidak dapat dihubungi. Silakan coba lagi.",
  "text: This may or may not have been saved. Please check.": "Ini belum tentu tersimpan. Silakan periksa.",
  "text: This page did not load fully.": "Halaman ini tidak termuat seluruhnya.",
  "text: Reload": "Muat ulang",
  "text: (what you haven't saved will be lost)": "(yang belum disimpan akan hilang)",
  "text: What you had typed here has been put back.": "Ketikan Anda sebelumnya sudah dipulihkan.",
  "text: Keep this to 500 characters.": "Paling banyak 500 karakter.",
  "text: Keep this to 60 characters.": "Paling banyak 60 karakter.",
  "text: Enter a weight from 0 to 5,000 kg.": "Isi berat antara 0 dan 5.000 kg.",
  "text: Enter a name of up to 60 characters.": "Isi nama, paling banyak 60 karakter.",
  "text: Enter a price in whole rupiah, up to a million.": "Isi harga dalam rupiah bulat, paling banyak satu juta.",
  "text: Enter a weight from 0 to 50,000 kg.": "Isi berat antara 0 dan 50.000 kg.",
  "text: Say why, in up to 500 characters.": "Tulis alasannya, paling banyak 500 karakter.",
  "text: Your password has been changed.": "Kata sandi Anda sudah diganti.",
  "text: Current password": "Kata sandi sekarang",
  "text: New password": "Kata sandi baru",
  "text: Change password": "Ganti kata sandi",
  "text: Your name has been changed.": "Nama Anda sudah diganti.",
  "text: Name": "Nama",
  "text: Change name": "Ganti nama",
  "text: Your account": "Akun Anda",
  "text: Sign out": "Keluar",
  "text: Go to the overview": "Ke ringkasan",
  "text: Sheets": "Setoran",
  "text: No accepted sheets are waiting for a load.": "Belum ada setoran yang diterima dan menunggu muatan.",
  "text: Total": "Jumlah",
  "text: Buyer": "Pengepul",
  "text: Sent on": "Tanggal kirim",
  "text: Note": "Catatan",
  "text: Add sheets": "Tambah setoran",
  "text: Add": "Tambah",
  "text: Bundle a load": "Buat muatan",
  "text: Once a sheet is bundled, its volunteer can't change it.": "Setelah masuk muatan, setoran tidak bisa diubah oleh relawannya.",
  "text: Bundle": "Gabungkan",
  "text: Accept": "Terima",
  "text: Send back": "Kembalikan",
  "text: What should they look at?": "Apa yang perlu diperiksa lagi?",
  "text: Send it back": "Ya, kembalikan",
  "text: Weighed in": "Timbang masuk",
  "text: Weighed out": "Timbang keluar",
  "text: Extra": "Kelebihan",
  "text: Lost": "Susut",
  "text: The buyer agreed with every weight.": "Semua timbangan pengepul cocok.",
  "text: Weighed In, Weighed Out": "Timbang Masuk, Timbang Keluar",
  "text: Overview": "Ringkasan",
  "text: Loads": "Muatan",
  "text: Prices": "Harga",
  "text: People": "Anggota",
  "text: Sign in again": "Masuk lagi",
  "text: Check your waste bank's weights against the buyer's, and see what was downgraded and what went missing.": "Cocokkan timbangan bank sampah Anda dengan timbangan pengepul, lalu lihat mana yang turun kelas dan mana yang susut.",
  "text: History": "Riwayat",
  "text: Grades with the same price were ranked by that day's price list.": "Jenis yang harganya sama diurutkan menurut daftar harga hari itu.",
  "text: Grade by grade": "Rincian per jenis",
  "text: Grade": "Jenis",
  "text: Price per kg": "Harga per kg",
  "text: Sold in grade": "Sesuai kelas",
  "text: Downgraded": "Turun kelas",
  "text: Where it went": "Ke mana perginya",
  "text: A shortage counts as downgraded as far as a cheaper grade of the same family has a surplus. The rest is lost.": "Kekurangan dihitung turun kelas sejauh ada kelebihan pada jenis yang lebih murah dalam kelompok yang sama. Sisanya susut.",
  "text: Edit the details": "Ubah keterangan",
  "text: Correct the buyer's weights": "Koreksi timbangan pengepul",
  "text: Reopen to change its sheets": "Buka lagi untuk mengubah setorannya",
  "text: Unbundle": "Bongkar",
  "text: More": "Lainnya",
  "text: Save": "Simpan",
  "text: Enter the buyer's weights": "Catat timbangan pengepul",
  "text: This load is waiting for the buyer's weights.": "Muatan ini menunggu timbangan pengepul.",
  "text: Unbundle this load?": "Bongkar muatan ini?",
  "text: The load is deleted. Its sheets stay accepted, and can be changed again.": "Muatan akan dihapus. Setorannya tetap diterima, dan bisa diubah lagi.",
  "text: Unbundle it": "Ya, bongkar",
  "text: Print": "Cetak",
  "text: Copied. You can paste it into your group's chat.": "Sudah disalin. Anda bisa menempelkannya di obrolan grup.",
  "text: This browser didn't allow copying.": "Peramban ini tidak mengizinkan menyalin.",
  "text: Copy a summary": "Salin ringkasan",
  "text: Sold for": "Hasil jual",
  "text: Take out": "Keluarkan",
  "text: Sheets in this load": "Setoran dalam muatan ini",
  "text: This load has no sheets.": "Muatan ini tidak berisi setoran.",
  "text: Not weighed yet": "Belum ditimbang",
  "text: No loads have been bundled yet.": "Belum ada muatan.",
  "text: Load": "Muatan",
  "text: Usual price (Rp per kg)": "Harga biasa (Rp per kg)",
  "text: No longer collected": "Tidak dikumpulkan lagi",
  "text: Put grades in one family only if a buyer might take one for another.": "Satukan jenis dalam satu kelompok hanya jika pengepul bisa menganggap yang satu sebagai yang lain.",
  "text: There are no materials yet.": "Belum ada jenis sampah.",
  "text: Start with the usual price list": "Mulai dengan daftar harga umum",
  "text: Ask a coordinator to set up the price list.": "Minta koordinator menyiapkan daftar harga.",
  "text: Price list": "Daftar harga",
  "text: The usual prices per kg. Material is only ever downgraded within its family.": "Harga biasa per kg. Turun kelas hanya terjadi di dalam satu kelompok.",
  "text: Add a family": "Tambah kelompok",
  "text: Add a grade": "Tambah jenis",
  "text: This family has no grades yet.": "Kelompok ini belum punya jenis.",
  "text: Last 90 days": "90 hari terakhir",
  "text: This year": "Tahun ini",
  "text: Last year": "Tahun lalu",
  "text: All time": "Semua",
  "text: What became of the weight that we collected.": "Ke mana perginya berat yang kita kumpulkan.",
  "text: Period": "Periode",
  "text: Cancel": "Batal",
  "text: Anyone can create an account, but they see nothing until you let them in.": "Siapa pun bisa membuat akun, tetapi tidak melihat apa-apa sebelum Anda izinkan.",
  "text: Make coordinator": "Jadikan koordinator",
  "text: Make volunteer": "Jadikan relawan",
  "text: Enable": "Aktifkan",
  "text: Disable": "Nonaktifkan",
  "text: Withdraw the invitation": "Batalkan undangan",
  "text: Invited": "Diundang",
  "text: Disabled": "Nonaktif",
  "text: Let in": "Izinkan",
  "text: Waiting": "Menunggu",
  "text: Volunteer": "Relawan",
  "text: Coordinator": "Koordinator",
  "text: Invite someone": "Undang anggota",
  "text: Their name": "Namanya",
  "text: Their email": "Emailnya",
  "text: Their role": "Perannya",
  "text: A coordinator can demote or disable any other, including you.": "Koordinator bisa menurunkan atau menonaktifkan koordinator lain, termasuk Anda.",
  "text: Invite": "Undang",
  "text: Buyers": "Pengepul",
  "text: Of its worth": "Dari nilainya",
  "text: The latest loads": "Muatan terakhir",
  "text: How much of each was downgraded or lost.": "Bagian tiap muatan yang turun kelas atau susut.",
  "text: What cost us most": "Kerugian terbesar",
  "text: All that was lost was priced at Rp0.": "Semua yang susut dihargai Rp0.",
  "text: Nothing was downgraded or lost.": "Tidak ada yang turun kelas atau susut.",
  "text: Forgot your password?": "Lupa kata sandi?",
  "text: Email": "Email",
  "text: Send a link": "Kirim tautan",
  "text: If that address has an account, a link is on its way. We send at most one every ten minutes. If your invitation has expired, ask to be invited again.": "Jika alamat itu punya akun, tautan sedang dikirim. Kami mengirim paling banyak satu setiap sepuluh menit. Jika undangan Anda kedaluwarsa, mintalah diundang lagi.",
  "text: Back": "Kembali",
  "text: Choose a password": "Pilih kata sandi",
  "text: Your password has been set.": "Kata sandi Anda sudah disimpan.",
  "text: Sign in with it": "Masuk dengan kata sandi itu",
  "text: Password": "Kata sandi",
  "text: Set password": "Simpan kata sandi",
  "text: Get a new link": "Minta tautan baru",
  "text: Hand in a sheet": "Serahkan setoran",
  "text: Enter what you weighed in, and leave the other grades blank.": "Isi yang Anda timbang, dan kosongkan jenis lainnya.",
  "text: Thank you! Your sheet has been handed in.": "Terima kasih! Setoran Anda sudah diserahkan.",
  "text: Hand in": "Serahkan",
  "text: If you change it, a coordinator has to accept it again.": "Jika diubah, setoran ini harus diterima lagi oleh koordinator.",
  "text: Hand in again": "Serahkan lagi",
  "text: Collected on": "Tanggal timbang",
  "text: Collection point": "Tempat timbang",
  "text: Such as RT 03": "Misalnya RT 03",
  "text: Note for the coordinator": "Catatan untuk koordinator",
  "text: Sheet": "Setoran",
  "text: Weight": "Berat",
  "text: Handed in": "Diserahkan",
  "text: Sent back": "Dikembalikan",
  "text: Accepted": "Diterima",
  "text: Bundled": "Masuk muatan",
  "text: This sheet can't be changed now.": "Setoran ini tidak bisa diubah lagi.",
  "text: Withdraw this sheet?": "Tarik setoran ini?",
  "text: Withdraw it": "Ya, tarik",
  "text: Withdraw": "Tarik",
  "text: Change": "Ubah",
  "text: What each volunteer has weighed in.": "Hasil timbangan setiap relawan.",
  "text: You can change a sheet of yours until it's bundled into a load.": "Setoran Anda bisa diubah sampai masuk ke muatan.",
  "text: Waiting to be checked": "Menunggu diperiksa",
  "text: All sheets": "Semua setoran",
  "text: No sheets have been handed in yet.": "Belum ada setoran.",
  "text: Status": "Status",
  "text: Welcome": "Selamat datang",
  "text: Sign in": "Masuk",
  "text: Create an account": "Buat akun",
  "text: Your session has ended.": "Sesi Anda sudah berakhir.",
  "text: Continue as a visitor": "Lanjutkan sebagai tamu",
  "text: Your account may have been created. If you can't sign in, try again.": "Akun Anda mungkin sudah dibuat. Jika tidak bisa masuk, coba lagi.",
  "text: We've emailed you a code.": "Kami sudah mengirim kode ke email Anda.",
  "text: Code": "Kode",
  "text: Join": "Daftar",
  "text: To do": "Perlu dikerjakan",
  "text: Worth by our weights": "Nilai timbangan kita",
  "text: Downgrading": "Turun kelas",
  "text: Lost weight": "Susut",
  "text: Extra weight": "Kelebihan berat",
  "text: Rounding": "Pembulatan",
  "text: The buyer's weights": "Timbangan pengepul",
  "text: Copy each weight and price from the receipt, and check that the total matches it. If the buyer took none of a grade, enter 0 kg and keep its price.": "Salin setiap berat dan harga dari nota, lalu pastikan jumlahnya sama. Jika suatu jenis tidak ada di nota, isi 0 kg dan biarkan harganya.",
  "text: Receipt total": "Jumlah nota",
  "text: None collected": "Tidak ada setoran",
  "text: Buyer's weight": "Berat di nota",
  "text: No matches": "Tidak ada yang cocok",
  "text: Suggestions": "Saran",
  "text: OK": "Oke",
  "text: Notifications": "Pemberitahuan",
  "text: This browser is too old for this page, so parts of it may not work.": "Peramban ini terlalu lama untuk halaman ini, jadi sebagian mungkin tidak berfungsi.",
  "text: A load can't be dated more than 30 days ahead.": "Tanggal muatan paling jauh 30 hari ke depan.",
  "text: A password has to be 1 to 4,096 bytes.": "Kata sandi harus 1 sampai 4.096 bita.",
  "text: A service that this site needs isn't available. Please try again.": "Layanan yang dibutuhkan situs ini sedang tidak tersedia. Silakan coba lagi.",
  "text: A sheet can only go in once.": "Satu setoran hanya bisa dimasukkan sekali.",
  "text: A sheet can't be dated after today.": "Tanggal setoran tidak boleh setelah hari ini.",
  "text: Choose at least one sheet.": "Pilih setidaknya satu setoran.",
  "text: Each line has to be for a different grade from the price list.": "Setiap baris harus untuk jenis yang berbeda dari daftar harga.",
  "text: Enter a weight for at least one grade.": "Isi berat untuk setidaknya satu jenis.",
  "text: Enter the buyer's weight for {grade}, even if it's 0.": "Isi timbangan pengepul untuk {grade}, meskipun 0.",
  "text: Only the volunteer who handed in a sheet can change it.": "Setoran hanya bisa diubah oleh relawan yang menyerahkannya.",
  "text: Sheet {sheet} has to be accepted first.": "Setoran {sheet} harus diterima dulu.",
  "text: Sheet {sheet} is already in load {load}.": "Setoran {sheet} sudah ada di muatan {load}.",
  "text: Sheet {sheet} was collected after this load's date.": "Setoran {sheet} ditimbang setelah tanggal muatan ini.",
  "text: Sign in again first.": "Masuk lagi terlebih dahulu.",
  "text: That account has been disabled.": "Akun itu sudah dinonaktifkan.",
  "text: That account needs a code to sign in, and this page can't take one.": "Akun itu perlu kode untuk masuk, dan halaman ini tidak bisa menerimanya.",
  "text: That code is wrong or has expired.": "Kode itu salah atau kedaluwarsa.",
  "text: That date is too long ago. Check its year.": "Tanggal itu terlalu lampau. Periksa tahunnya.",
  "text: That didn't go through, because this has changed since you saw it. Please check it and try again.": "Tidak berhasil, karena ini sudah berubah sejak Anda melihatnya. Periksa, lalu coba lagi.",
  "text: That email address already has an account. If it's yours, sign in.": "Alamat email itu sudah punya akun. Jika itu milik Anda, silakan masuk.",
  "text: That isn't a valid email address.": "Alamat email itu tidak sah.",
  "text: That isn't a valid name or email address.": "Nama atau alamat email itu tidak sah.",
  "text: That isn't your current password.": "Itu bukan kata sandi Anda yang sekarang.",
  "text: That isn't your password.": "Itu bukan kata sandi Anda.",
  "text: That search is too long.": "Pencarian itu terlalu panjang.",
  "text: That name is taken.": "Nama itu sudah dipakai.",
  "text: That name or email address already has an account.": "Nama atau alamat email itu sudah punya akun.",
  "text: That name or email address already has an account. If it's yours, sign in.": "Nama atau alamat email itu sudah punya akun. Jika itu milik Anda, silakan masuk.",
  "text: That password is too common.": "Kata sandi itu terlalu umum.",
  "text: That sheet isn't in a load.": "Setoran itu tidak ada dalam muatan.",
  "text: The buyer took no {grade}, but more {other} than we weighed. What would {grade} have fetched? Its usual price is Rp{price} per kg, and here it can't be priced below {other}.": "{grade} tidak ada di nota, sedangkan {other} melebihi timbangan kita. Berapa harga {grade} seandainya dibeli? Harga biasanya Rp{price} per kg, dan di sini harganya tidak boleh di bawah {other}.",
  "text: The password can't be the name that you sign in with.": "Kata sandi tidak boleh sama dengan nama untuk masuk.",
  "text: The password is too long. It can be at most {count} bytes.": "Kata sandi terlalu panjang. Paling banyak {count} bita.",
  "text: The password is too long. It can have at most {count} characters.": "Kata sandi terlalu panjang. Paling banyak {count} karakter.",
  "text: The password is too short. It needs at least {count} characters.": "Kata sandi terlalu pendek. Paling sedikit {count} karakter.",
  "text: The price list has already been started.": "Daftar harga sudah mulai diisi.",
  "text: There have been too many attempts. Try again later.": "Terlalu banyak percobaan. Coba lagi nanti.",
  "text: There's no such load. It may have been unbundled.": "Muatan itu tidak ada. Mungkin sudah dibongkar.",
  "text: There's no such sheet. It may have been withdrawn.": "Setoran itu tidak ada. Mungkin sudah ditarik.",
  "text: This link has been used or has expired.": "Tautan ini sudah dipakai atau kedaluwarsa.",
  "text: This load has been weighed by its buyer, so it stays on record.": "Muatan ini sudah ditimbang pengepul, jadi tetap tercatat.",
  "text: This load has the buyer's weights. Reopen it to change its sheets.": "Muatan ini sudah punya timbangan pengepul. Buka lagi untuk mengubah setorannya.",
  "text: This load has the buyer's weights, so it can't be dated after today.": "Muatan ini sudah punya timbangan pengepul, jadi tanggalnya tidak boleh setelah hari ini.",
  "text: This load is dated after today, so it can't have been weighed. Check its date.": "Tanggal muatan ini setelah hari ini, jadi belum mungkin ditimbang. Periksa tanggalnya.",
  "text: This sheet has been bundled into a load, so it can't be changed.": "Setoran ini sudah masuk muatan, jadi tidak bisa diubah.",
  "text: This site can't send email yet.": "Situs ini belum bisa mengirim email.",
  "text: This site has no room to save that. Please try again later.": "Situs ini kehabisan ruang penyimpanan. Silakan coba lagi nanti.",
  "text: Those details don't match an account.": "Data itu tidak cocok dengan akun mana pun.",
  "text: You don't have enough storage left for that.": "Sisa ruang penyimpanan Anda tidak cukup.",
  "text: You need an invitation to join.": "Anda perlu undangan untuk bergabung.",
  "text: You sign in with your organization's account, so you can't add another way to sign in.": "Anda masuk dengan akun organisasi, jadi tidak bisa menambah cara masuk lain.",
  "text: You've already been invited. To choose a password, open the link in your invitation. If that's lost or has expired, ask to be invited again.": "Anda sudah diundang. Untuk memilih kata sandi, buka tautan di undangan Anda. Jika hilang atau kedaluwarsa, mintalah diundang lagi.",
  "text: You've joined. Now ask a coordinator to let you in.": "Anda sudah terdaftar. Sekarang minta koordinator mengizinkan Anda masuk.",
  "text: Your account has been created. Please sign in.": "Akun Anda sudah dibuat. Silakan masuk.",
  "text: Enter a weight such as 12,5 or 1250.": "Tulis berat seperti 12,5 atau 1250.",
  "text: Sold on": "Tanggal jual",
  "text: Families in this sale": "Kelompok dalam penjualan ini",
  "text: Unsold": "Belum terjual",
  "text: This is in no sale yet. It isn't lost, and counts toward no money or percentage.": "Ini belum masuk penjualan mana pun. Beratnya bukan susut, dan tidak dihitung dalam uang maupun persentase.",
  "text: That form is for other sales.": "Formulir itu untuk penjualan lain.",
  "text: The sale to {buyer} has nothing weighed in or out. Tick a family that it covers.": "Penjualan ke {buyer} tidak punya timbang masuk maupun timbang keluar. Centang kelompok yang dijual.",
  "text: The sale to {buyer} is dated before sheet {sheet} was collected.": "Tanggal penjualan ke {buyer} lebih awal daripada tanggal timbang setoran {sheet}.",
  "site/src/load_sales.Say.title: Sale {number}": "Penjualan {number}",
  "site/src/load_sales.Say.correct: Correct {sale}": "Koreksi {sale}",
  "site/src/sale_fields.Say.sold_elsewhere: {family} (in another sale)": "{family} (di penjualan lain)",
  "text: Correct": "Koreksi",
  "text: Add a sale": "Tambah penjualan",
  "text: This load is open. Enter the buyer's weights before you add a sale.": "Muatan ini masih terbuka. Catat timbangan pengepul sebelum menambah penjualan.",
  "text: This load was reopened while you were typing. Go back to it and choose “Enter the buyer's weights”, to save all of its sales together.": "Muatan ini dibuka lagi saat Anda mengetik. Kembali ke muatannya dan pilih “Catat timbangan pengepul” untuk menyimpan semua penjualannya sekaligus.",
  "text: There's no such sale. It may have been cancelled.": "Penjualan itu tidak ada. Mungkin sudah dibatalkan.",
  "text: The sale to {buyer} is dated after today. Check its date.": "Tanggal penjualan ke {buyer} setelah hari ini. Periksa tanggalnya.",
  "text: {family} is already in the sale to {buyer}, and can't be in two.": "{family} sudah ada di penjualan ke {buyer}, dan tidak bisa masuk dua penjualan.",
  "site/src/load_history.Say.cancelled: {name} cancelled a sale": "{name} membatalkan penjualan",
  "site/src/load_history.Say.figures: {grade}: {ours} in, {theirs} out, at {price}": "{grade}: masuk {ours}, keluar {theirs}, harga {price}",
  "site/src/load_history.Say.added: Added to the sale: {figures}": "Ditambahkan ke penjualan: {figures}",
  "site/src/load_history.Say.removed: Taken out of the sale: {figures}": "Dikeluarkan dari penjualan: {figures}",
  "site/src/load_history.Say.outcome: Sold for {paid}, with {downgraded} downgraded and {lost} lost": "Hasil jual {paid}, dengan {downgraded} turun kelas dan {lost} susut",
  "site/src/load_sales.Say.cancel: Cancel {sale}": "Batalkan {sale}",
  "site/src/load_sales.Say.confirm: Cancel {sale}, to {buyer}?": "Batalkan {sale} ke {buyer}?",
  "text: Sales": "Penjualan",
  "text: None of these counts until the load is closed again.": "Semua ini belum dihitung sampai muatan ditutup lagi.",
  "text: Its families will be unsold again. The sale stays in the history.": "Kelompoknya kembali menjadi belum terjual. Penjualan ini tetap tercatat di riwayat.",
  "text: Cancel the sale": "Batalkan penjualan",
  "text: Keep it": "Jangan batalkan",
  "text: A load's first sale can't be cancelled, only corrected.": "Penjualan pertama suatu muatan tidak bisa dibatalkan, hanya bisa dikoreksi.",
  "text: Each load is a bundle of sheets that's sold to one buyer or several.": "Setiap muatan adalah gabungan setoran yang dijual ke satu atau beberapa pengepul.",
  "text: Partly sold": "Terjual sebagian",
  "site/src/to_do_list.Say.to_sell: Sell the remaining {weight}": "Jual sisa {weight}",
  "text: Filter by buyer": "Saring menurut pengepul",
  "text: Unsold now": "Belum terjual saat ini",
  "text: No sale is dated in this period.": "Tidak ada penjualan pada periode ini.",
  "text: A family that's in no sale stays unsold. If one has really vanished, tick it and enter 0 kg.": "Kelompok yang tidak masuk penjualan mana pun tetap belum terjual. Jika benar-benar hilang, centang lalu isi 0 kg.",
  "text: By place": "Per tempat",
  "text: Worth": "Nilai",
  "text: No place given": "Tanpa tempat",
  "text: Other volunteers' sheets": "Setoran relawan lain",
  "text: Only your own sheets are counted by place, since other volunteers' places are private. Ask a coordinator for a place's full figures.": "Hanya setoran Anda yang dihitung per tempat, karena tempat timbang relawan lain bersifat pribadi. Tanyakan angka lengkap suatu tempat kepada koordinator."
}
