test line_up {
  0 => [:glory, :bean, :bindweed, :susan]
  1 => [:susan, :glory, :bean, :bindweed]
  2 => [:bindweed, :susan, :glory, :bean]
  3 => [:bean, :bindweed, :susan, :glory]
}
