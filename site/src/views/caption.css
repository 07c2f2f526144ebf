footer {
  grid-area: caption;
  padding: 0.35rem 1rem 0;
  text-align: center;
}

p { margin: 0 }
.caption { font: italic 1.15rem/1.25 var(--font-heading) }
.complaint { color: var(--vermilion) }
#pointed { font-size: 0.8rem; color: var(--faint-ink) }

@media (max-width: 1100px), (max-height: 500px) {
  footer { overflow: hidden; padding: 0.25rem 0.5rem 0 }
  .caption { font-size: 0.95rem; line-height: 1.15 }
  #pointed { font-size: 0.72rem }
}
