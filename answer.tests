test brief {
  0.0        => "0"
  -0.49996   => "-0.5"
  1.23456e-9 => "1.23e-9"
  1995.0     => "2000"
}
