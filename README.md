# Escape Room Puzzle Kits

An HTTP service where designers define reusable puzzle types. SPEC.md says what it's to become.
