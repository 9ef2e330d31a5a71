h3 { margin-top: .4rem; font-size: inherit }
