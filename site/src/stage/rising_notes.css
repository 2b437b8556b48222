path { stroke: #2a1218; stroke-width: 0.7; opacity: 0; }

@media (prefers-reduced-motion: no-preference) {
  path { animation: rise 1.3s ease-out; }
}

@keyframes rise {
  from, 35% { opacity: 1; }
  to { translate: 10px -62px; rotate: 14deg; }
}
