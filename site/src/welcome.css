main {
  display: grid;
  grid-template-columns: repeat(auto-fit, minmax(min(100%, 22rem), 1fr));
  align-content: center;
  align-items: center;
  gap: 2rem 4rem;
  max-width: 62rem;
  min-height: 100dvh;
  margin-inline: auto;
  padding: 1.5rem;
}

h1 { font-size: clamp(2.5rem, 6vw, 3.75rem); color: var(--primary-text) }
.motto { margin: .25rem 0 2rem; font: italic 1.4rem var(--font-heading) }
ol { display: grid; gap: 1.25rem; padding: 0 }
li { display: flex; align-items: start; gap: 1rem }
li h2 { margin: 0; font-size: 1.25rem }
li p { margin: 0 }
.ring { display: grid; flex: none; place-items: center; width: 3rem; height: 3rem; border: 4px double var(--stage); border-radius: 50% }
