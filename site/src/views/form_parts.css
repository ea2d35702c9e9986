.name { width: 100%; font: 700 18px var(--font-heading) }
