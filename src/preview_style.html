<style>
  body { max-width: 90rem; margin: 0 auto; padding: 1rem 2rem 3rem; background: #1e2024; color: #e8e6e1; font: 15px/1.4 system-ui, sans-serif; }
  h1 { margin-bottom: 0; }
  h2 { margin-top: 2rem; }
  code { color: #ffd27f; user-select: all; white-space: pre-wrap; }
  .cards { display: grid; grid-template-columns: repeat(auto-fill, minmax(16rem, 1fr)); gap: 1rem; }
  figure { margin: 0; border-radius: 6px; overflow: hidden; background: #2c2f36; }
  img { display: block; width: 100%; aspect-ratio: 16 / 9; object-fit: contain; background: #fff; color: #555; }
  figcaption { padding: .5rem .75rem; overflow-wrap: anywhere; font-variant-numeric: tabular-nums; }
  figcaption p { margin: 0; }
  ol { margin: .25rem 0 0; padding-left: 1.4rem; white-space: pre-wrap; }
  .name { color: #a9aeb8; }
  .shot { color: #8fd0ff; }
  .question figure:first-child { outline: 2px solid #ffd27f; }
  .shelf img { opacity: .6; }
  #shots section, #shots h3 { grid-column: 1 / -1; }
  #shots h3 { margin: .5rem 0 0; overflow-wrap: anywhere; }
  #shots small { margin-left: .5rem; color: #a9aeb8; font-weight: normal; }
  #shots figure { height: 100%; }
  #shots img { cursor: pointer; }
  dialog { width: min(90vw, 120vh); margin-top: 5vh; padding: 0; border: 0; background: none; color: inherit; }
  dialog::backdrop { background: #000e; }
</style>
