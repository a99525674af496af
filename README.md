# Amendment Voting Sheet Reader

Reads a chamber's amendment sheet, works out the voting order, and says which proposals fall away as
results come in. SPEC.md has the brief, and NOTES.md the rules.
