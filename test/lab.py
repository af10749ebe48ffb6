"""What several scripts do to the page, or read from it."""

saved_text = "Object.entries(localStorage).find(([key]) => key.endsWith('unsent/vowel-lab-notebook'))?.[1]"

# The words in the table of measurements.
listed = "[...document.querySelectorAll('tbody .link')].map(link => link.textContent)"


def fill_notebook(page):
    """Measures every vowel on Everyone's chart, and waits for the report."""
    for label in ["Everyone", "Measure the rest"]:
        page.click(label)
    page.expect("document.querySelectorAll('.summary td.ipa').length", 30)
