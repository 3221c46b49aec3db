test span_of {
  0s, 100ms           => 0s
  130ms, 100ms        => 130ms
  1200ms, 100ms       => 1200ms
  1200ms + 1us, 100ms => 100ms
  24h, 1ms            => 1ms
}
