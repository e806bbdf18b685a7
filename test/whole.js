// Lists what a player can't read whole in this window, however they scroll down.
(() => {
  const all = selector => [...document.querySelectorAll(selector)]
  const box = element => element.getBoundingClientRect()
  const slack = 0.5
  const is_within = (a, b) => a.left >= b.left - slack && a.right <= b.right + slack
    && a.top >= b.top - slack && a.bottom <= b.bottom + slack
  const overlaps = (a, b) => Math.min(a.right, b.right) - Math.max(a.left, b.left) > slack
    && Math.min(a.bottom, b.bottom) - Math.max(a.top, b.top) > slack
  const ancestors = element => element ? [element, ...ancestors(element.parentElement)] : []
  const overflow = element => getComputedStyle(element).overflowX
  const root = document.documentElement
  const faults = []

  const scrollers = all("body *").filter(element => /auto|scroll/.test(overflow(element)))
  for (const element of [root, ...scrollers]) {
    if (element.scrollWidth > element.clientWidth) {
      faults.push(`${element.role ?? element.localName} scrolls sideways`)
    }
  }

  // This is the size at which a phone on its side shows them, at the least height.
  const least_size = 6.7
  const numbers = all("#board :is(.strap, .contact) text")
  const scale = document.querySelector("#board").getScreenCTM().a
  if (numbers.some(text => parseFloat(getComputedStyle(text).fontSize) * scale < least_size)) {
    faults.push("the board's numbers are too small")
  }

  // A line's words can spill out of its box, so it's they that are measured.
  function ink(element) {
    if (element instanceof SVGElement) return box(element)
    const range = document.createRange()
    range.selectNodeContents(element)
    return box(range)
  }

  const lines = all(".scoreboard p")
  for (const line of lines) {
    const [words, own] = [ink(line), box(line)]
    if (words.left < own.left - slack || words.right > own.right + slack) {
      faults.push(`"${line.textContent}" spills out of its place`)
    }
  }

  const panels = all("header, .report, .scoreboard, .turn, .notes")
  let unseen = [...all("#board :is(.strap, .contact)"), ...lines].map(element => ({
    element,
    clips: ancestors(element).filter(outer => overflow(outer) != "visible" && box(outer).width),
    covers: panels.filter(panel => !panel.contains(element)),
  }))
  const view = new DOMRect(0, 0, root.clientWidth, root.clientHeight)
  for (let top = 0; unseen.length && top < root.scrollHeight; top += 30) {
    scrollTo(0, top)
    unseen = unseen.filter(({ element, clips, covers }) => {
      const own = ink(element)
      return !own.width || ![view, ...clips.map(box)].every(outer => is_within(own, outer))
        || covers.some(cover => overlaps(own, box(cover)))
    })
  }

  scrollTo(0, 0)
  return [...unseen.map(({ element }) => `"${element.textContent}" is never whole`), ...faults]
})()
