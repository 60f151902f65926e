# ricesort
A library for a rice sorter's C firmware. It assembles camera lines into grains, judges them, and times the
air jets that knock out rejects. SPEC.md is the brief.
