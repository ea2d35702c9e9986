.title { max-width: 22vw; overflow: hidden; text-overflow: ellipsis; font: italic 15px var(--font-heading) }
h2, p { margin: 0; outline: none }

@media (width < 900px) {
  .title { display: none }
}
