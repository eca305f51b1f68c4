// Reads each block of text in `root` from left to right, by where its letters are on the screen.
function read(root) {
  const unwrapped = new CSSStyleSheet()
  unwrapped.replaceSync("* { white-space: nowrap !important }")
  document.adoptedStyleSheets = [unwrapped]

  const blocks = new Map(), range = new Range()
  const texts = document.createTreeWalker(root, NodeFilter.SHOW_TEXT)
  for (let text; (text = texts.nextNode()); ) {
    let block = text.parentElement
    if (block.closest("svg")) continue
    while (getComputedStyle(block).display == "inline") block = block.parentElement
    for (const letter of text.data.matchAll(/\P{Cf}/gu)) {
      range.setStart(text, letter.index)
      range.setEnd(text, letter.index + letter[0].length)
      const { x, width } = range.getBoundingClientRect()
      if (width > 0) blocks.set(block, [...(blocks.get(block) ?? []), [x + width / 2, letter[0]]])
    }
  }

  document.adoptedStyleSheets = []
  return [...blocks.values()].map(it => it.sort(([a], [b]) => a - b).map(([, c]) => c).join(""))
}

// The letters in a real text box can't be measured, so this stands in for a left-to-right one.
async function readClipboard() {
  const box = document.body.appendChild(document.createElement("div"))
  box.dir = "ltr"
  for (const line of (await navigator.clipboard.readText()).split("\n")) {
    box.appendChild(document.createElement("p")).textContent = line
  }

  const lines = read(box)
  box.remove()
  return lines
}
