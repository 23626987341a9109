test verdict {
  0   => "The llamas will eat well"
  24  => "The llamas will eat well"
  25  => "A thin year for soup"
  49  => "A thin year for soup"
  50  => "Enough to see out the winter"
  74  => "Enough to see out the winter"
  75  => "Chuño to be proud of"
  89  => "Chuño to be proud of"
  90  => "It will keep for ten years"
  100 => "It will keep for ten years"
}
