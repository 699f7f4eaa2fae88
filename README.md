# wordkeeper

Makes lesson glossaries for a Cherokee immersion school from a word list of backslash-tagged lines.
