// What most waste banks collect, with rough prices for a coordinator to correct.
import ../share/values { Name, Price }

pub type Language = english | indonesian

pub fn Language.pick(self, english: Str, indonesian: Str) -> Name {
  Name.of(if self is :english { english } else { indonesian }) else panic("these names all fit")
}

pub table UsualFamily | english: Str | indonesian: Str {
  plastic             | "Plastic"    | "Plastik"
  paper               | "Paper"      | "Kertas"
  metal               | "Metal"      | "Logam"
  glass               | "Glass"      | "Kaca"
}

pub table UsualGrade | family: UsualFamily | price: Price | english: Str      | indonesian: Str {
  clear_cups         | :plastic            | 5_000        | "Clear cups"      | "Gelas bening"
  clear_bottles      | :plastic            | 4_000        | "Clear bottles"   | "Botol bening"
  colored_bottles    | :plastic            | 2_500        | "Colored bottles" | "Botol warna"
  mixed_plastic      | :plastic            | 1_500        | "Mixed plastic"   | "Plastik campur"
  white_paper        | :paper              | 2_200        | "White paper"     | "Kertas putih"
  cardboard          | :paper              | 1_600        | "Cardboard"       | "Kardus"
  mixed_paper        | :paper              | 700          | "Mixed paper"     | "Kertas campur"
  aluminum_cans      | :metal              | 12_000       | "Aluminum cans"   | "Kaleng aluminium"
  iron               | :metal              | 4_000        | "Iron"            | "Besi"
  tin_cans           | :metal              | 2_000        | "Tin cans"        | "Kaleng campur"
  glass_bottles      | :glass              | 500          | "Glass bottles"   | "Botol kaca"
  broken_glass       | :glass              | 200          | "Broken glass"    | "Beling"
}
