test fits {
  "@@# #@@", "al1 3xy"  => true
  "@@# #@@", "al13xy"   => true
  "@@# #@@", "al 13xy"  => false
  "@@# #@@", "al1 3x"   => false
  "@@# #@@", "al1 3xyz" => false
  "@@# #@@", "a11 3xy"  => false
  "#####", "12 345"     => false
  "#####", ""           => false
  "lv ####", "lv1010"   => true
  "lv ####", "lt1010"   => false
  "@@", "ж"             => false
}
