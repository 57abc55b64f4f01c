.masthead { display: flex; flex-wrap: wrap; align-items: center; gap: 0.5rem; margin-bottom: 0.75rem; }

hgroup { display: flex; flex: 1 1 16rem; flex-wrap: wrap; align-items: center; gap: 0 1rem; }
h1 { display: flex; align-items: center; gap: 0.5rem; margin: 0; font-size: 1.4rem; }
h1 :global(svg) { color: var(--good); }
hgroup p { margin: 0; color: var(--muted-foreground); }

.record { color: white; background: #cf2f3e; font-weight: 600; }
.record:hover { background: #b92836; }
.lamp { width: 0.7rem; height: 0.7rem; border-radius: 50%; background: white; }
.lamp.square { border-radius: 2px; }

/* It stays in sight, since she may have scrolled down to edit. */
.unsaved { position: sticky; top: 0.5rem; z-index: 5; max-width: none; margin: 0 0 0.75rem; }

/* It takes no room, so the page doesn't shift under her pointer as it comes or goes. It
   covers the title, and leaves the buttons clear. */
.stopped {
  position: fixed;
  top: 0.5rem;
  z-index: 6;
  max-width: calc(100% - 24rem);
  margin: 0;
  padding-block: 0.55rem;
}

@media (max-width: 640px) {
  .stopped { max-width: calc(100% - 2rem); padding-block: 0.35rem; }
}
