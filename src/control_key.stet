// A Ctrl key that the relay keeps for itself, as the command line names it.

// `code` is the ASCII control code that the key sends.
pub type ControlKey { pub readonly code: u8 } where needs_ctrl(code)

pub const ctrl_space = ControlKey { code: 0 }

// Backspace, Tab, the two line ends and Escape are control codes too, but have keys of their own.
pub fn needs_ctrl(code: u8) -> Bool { code < 0x20 and code is not 0x08 | 0x09 | 0x0a | 0x0d | 0x1b }

pub ControlKey is Shown {
  fn text(self) -> Text {
    if @code == 0 { "ctrl-space" } else { "ctrl-{Char(@code + 0x40).lower_ascii()}" }
  }
}

pub ControlKey is FromText {
  misfit = "must be a key such as ctrl-space or ctrl-t, and not ctrl-h, i, j, m or ["

  fn read(text: Str) -> ControlKey? {
    name = text.upper_ascii()
    if name == "CTRL-SPACE" { return ctrl_space }
    [key] = (try name.strip_prefix("CTRL-")).bytes else return none
    if key is '@'..='_' and needs_ctrl(key - 0x40) { ControlKey { code: key - 0x40 } } else { none }
  }
}
