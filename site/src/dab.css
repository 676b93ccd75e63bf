.dab { width: 1.75rem; height: 1.75rem; border-radius: 55% 45% 52% 48% / 48% 56% 44% 52% }

@media (forced-colors: active) {
  .dab { forced-color-adjust: none }
}
