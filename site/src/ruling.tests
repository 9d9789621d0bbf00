test score_of {
  0      => 0
  12     => 0
  13     => 1
  8038   => 314
  8051   => 314
  8052   => 315
  25_600 => 1000
}
