main {
  display: grid; grid-template-columns: repeat(auto-fit, minmax(min(20rem, 100%), 1fr));
  gap: 2rem 4rem; place-content: center; align-items: center;
  max-width: 58rem; min-height: 100dvh; margin-inline: auto; padding: 1.5rem;
}
.bulb { width: 3.5rem; height: 3.5rem; color: var(--primary-text) }
.name { font: 600 3rem/1.05 var(--font-heading) }
