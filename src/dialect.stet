// The terminals whose ways the copy of the screen can follow. They differ mostly at the right edge:
// once a row is full, xterm's cursor stays on the last column, and tmux's goes one past it.
pub type Dialect = xterm | tmux

// Takes the value of TERM. Many a tmux calls itself screen.
pub fn Dialect.named(term: Str) -> Dialect {
  if term.starts_with("tmux") or term.starts_with("screen") { :tmux } else { :xterm }
}

expect Dialect.named(each("tmux-256color", "screen")) == :tmux
expect Dialect.named(each("xterm-256color", "linux", "")) == :xterm
