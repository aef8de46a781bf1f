<style>
/* Each page is a picture of a whole sheet of paper, with its own margins. */
@page { size: letter; margin: 0 }
body { margin: 0 }
body > svg { display: block; margin: 0 auto; break-inside: avoid }
body > svg + svg { break-before: page }
/* If the browser adds margins anyway, a page shrinks, and doesn't spill onto another. */
@media print { body > svg { width: 100%; height: auto; max-height: 100vh } }
@media screen { body { background: #ddd } body > svg { margin: 16px auto } }
</style>
