#!/usr/bin/env -S python3 -B
"""Whatever is done while the page is opening, and however slow the disk, no saved work is lost.

A crash puts localStorage back as it was some time before, and leaves IndexedDB alone. Here that's
done by hand, and IndexedDB is kept busy, so that each step is sure to come before the recovery.
"""
import json, random, time
from chromium import button, open_page, served_site
from lab import listed, saved_text

# Runs `use` on every store of a database.
with_stores = """(name, use) => new Promise(done => {
  indexedDB.open(name).onsuccess = ({ target: { result: base } }) => {
    const names = [...base.objectStoreNames], all = base.transaction(names, 'readwrite')
    names.forEach(name => use(all.objectStore(name)))
    all.oncomplete = () => { base.close(); done() }
  }
})"""

is_on_disk = f"""(async () => {{
  const rows = []
  for (const {{ name }} of await indexedDB.databases()) {{
    await ({with_stores})(name, store => store.getAll().onsuccess = e => rows.push(e.target.result))
  }}
  return JSON.stringify(rows, (_, part) => part instanceof Map ? [...part] : part)
    .includes(JSON.stringify({saved_text}))
}})()"""

changes = [
    ["a"], ["n", "a"], ["ArrowLeft", "a"], ["Accept"], ["Remove"], ["Measure the rest"],
    ["Start over", "Remove all"], ["n", "n", "a", "Undo"],
]


def take(page, steps):
    for step in steps:
        if len(step) == 1 or step.startswith("Arrow"):
            page.press(step)
        elif step == "Undo":
            page.press("z", modifiers=2)
        else:
            page.evaluate(f"{button(step)}?.click()")


def notebook(page):
    return dict(json.loads(page.evaluate(saved_text) or '{"entries":[]}')["entries"])


def open_slowly(page, texts):
    """Opens the page with these texts in localStorage, and holds up its disk until `let_go`."""
    names = page.evaluate("indexedDB.databases().then(all => all.map(one => one.name))")
    page.visit(address, f"""
      localStorage.clear()
      Object.assign(localStorage, {json.dumps(texts)})
      const spin = store => {{ if (!window.isFree) store.count().onsuccess = () => spin(store) }}
      for (const name of {json.dumps(names)}) ({with_stores})(name, spin)""")


def let_go(page):
    page.evaluate("window.isFree = true")


def open_afresh(page):
    page.call("Page.navigate", url=address + "icon.svg")
    page.call("Storage.clearDataForOrigin", origin=address.rstrip("/"), storageTypes="all")
    page.visit(address)


def save(page, steps, count):
    """Gives what localStorage holds once these steps have saved that many measurements."""
    take(page, steps)
    page.expect(f"JSON.parse({saved_text} ?? '{{}}').entries?.length", count)
    page.expect(is_on_disk, True)
    return page.evaluate("({ ...localStorage })")


with served_site() as (address, profile), open_page(address, profile) as page:
    draw = random.Random(1)
    for steps in changes + [sum(draw.sample(changes, 3), []) for _ in range(2)]:
        open_afresh(page)
        older = save(page, ["ArrowRight", "a"], 1)
        save(page, ["ArrowRight", "a", "n", "ArrowRight", "a"], 2)
        work = notebook(page)

        # The crash took the latest saves, or all of them.
        for left in [older, {}]:
            open_slowly(page, left)
            take(page, steps)
            let_go(page)
            page.expect(f"{listed}.length >= 2", True)

            # Keys that are still on their way mustn't replace what has come back either.
            for _ in range(6):
                page.press("a")
                time.sleep(0.05)
            page.expect(is_on_disk, True)
            found = notebook(page)
            assert work.items() <= found.items(), (steps, left, work, found)

    # A change that isn't made is declined in words.
    open_slowly(page, {})
    take(page, ["a"])
    let_go(page)
    page.expect("document.querySelector('.toast')?.textContent.includes('wasn’t made')", True)

    # With nothing to come back, every change is made, in its turn.
    open_afresh(page)
    open_slowly(page, {})
    take(page, ["a", "n", "a", "Undo", "n", "a", "Measure the rest", "Undo"])
    let_go(page)
    page.expect(listed, ["heed", "head"])
