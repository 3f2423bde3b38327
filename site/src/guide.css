.guide { padding: 0.2rem 0.2rem 0; border: 0; color: #5b4d3c; font-size: 0.88rem; line-height: 1.4 }
summary { padding: 0; color: var(--foreground); font: 700 1.05rem var(--font-heading) }
p, ul { margin: 0.35rem 0 0 }
ul { padding-inline-start: 1.1rem }
li { margin: 0 }

@media (hover: none) and (pointer: coarse) {
  .keys { display: none }
}
