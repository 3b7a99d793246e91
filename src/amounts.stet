// Finds the amounts in a name, which only move whole (rule 18 in NOTES.md).
