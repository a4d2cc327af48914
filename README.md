# locators

A crash-safe storage engine that maps a book index's headings to page numbers. SPEC.md describes
it, and NOTES.md has the rules that it keeps.
