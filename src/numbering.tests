test suffix {
  0, :usual             => "#0"
  1200, :usual          => "#1200"
  0, :spare             => "₍₀₎"
  1_234_567_890, :spare => "₍₁₂₃₄₅₆₇₈₉₀₎"
}
