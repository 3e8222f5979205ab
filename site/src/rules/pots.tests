test line_up {
  :left   => [:glory, :bean, :bindweed, :susan]
  :second => [:susan, :glory, :bean, :bindweed]
  :third  => [:bindweed, :susan, :glory, :bean]
  :right  => [:bean, :bindweed, :susan, :glory]
}
