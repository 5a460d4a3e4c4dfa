test suffix {
  0, :usual                  => "#0"
  1200, :usual               => "#1200"
  0, :subscripts             => "₍₀₎"
  1_234_567_890, :subscripts => "₍₁₂₃₄₅₆₇₈₉₀₎"
}
