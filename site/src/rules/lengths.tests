test in_cm {
  0       => "0"
  5       => "0.5"
  204     => "20.4"
  480     => "48"
  3000    => "300"
  895.5   => "89.55"
  1326.45 => "132.645"
  230.05  => "23.005"
  200.5   => "20.05"
}
