<style>
  body { max-width: 42rem; margin: 2rem auto; padding: 0 1rem; line-height: 1.5;
    font-family: "Noto Sans", "Noto Sans Cherokee", Gadugi, "Plantagenet Cherokee", sans-serif; }
  h1 { border-bottom: 2px solid; }
  article { margin: 1.25rem 0; break-inside: avoid; }
  p { margin: 0; white-space: pre-wrap; }
  .headword { font-size: 1.6rem; font-weight: bold; }
  .meaning { display: list-item; list-style-position: inside; font-weight: bold; }
  .example, .word { font-size: 1.25rem; }
  .translation { font-style: italic; }
  .label { color: #555; }
</style>
