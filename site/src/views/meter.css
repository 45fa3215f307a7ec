.meter {
  --ink: color-mix(in srgb, var(--holder) 38%, transparent);
  display: block;
  padding: 0.1rem 0.4rem;
  border-radius: 0.25rem;
  background: linear-gradient(to right, var(--ink) var(--filled), #8881 var(--filled));
  font-variant-numeric: tabular-nums;
  text-align: start;
}

.certain { --ink: var(--holder); color: var(--on-holder); font-weight: 700 }

@media print, (forced-colors: active) {
  .meter { print-color-adjust: exact; forced-color-adjust: none }
  .meter:not(.certain) { color: var(--foreground) }
}
