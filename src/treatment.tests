test stricter {
  :keep, :mask(4)                => :mask(4)
  :mask(4), :mask(2)             => :mask(2)
  :keep, :front_mask(4)          => :front_mask(4)
  :front_mask(4), :front_mask(2) => :front_mask(2)
  :front_mask(4), :mask(2)       => :mask(0)
  :front_mask(0), :replace("x")  => :replace("x")
  :mask(0), :replace("x")        => :replace("x")
  :replace("y"), :replace("x")   => :replace("x")
  :replace("x"), :drop           => :drop
}

test "the order of treatments doesn't matter" (a: Treatment, b: Treatment, c: Treatment) {
  expect stricter(a, b) == stricter(b, a)
  expect stricter(stricter(a, b), c) == stricter(a, stricter(b, c))
}
