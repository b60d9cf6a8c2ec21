# Notes

## Rules that always hold
They hold for positions in a menu, and for words, as they do for scales and numbers.

1. Every field that's proposed reproduces its known value in every example.
2. When several interpretations fit, all of them are listed, and none is called certain.
3. Adding an example never brings back an interpretation that an earlier example contradicted.
4. An interpretation that fits is removed only if it overlaps a settled field, and nothing that's
   listed overlaps one.
5. Every suggestion is sure to rule something out: if the device takes the value and no other byte
   changes, some listed interpretation no longer fits, whichever is the true one. What the new example
   might remove for overlapping doesn't count. A setting with a menu gets a suggestion just when one of
   its choices is sure, and it's always such a choice.
6. For a usable setting, all the listed interpretations write the same file, for every choice, from
   every example that notes it.
7. The saved table has just the settings that the report calls settled or usable, each with an
   interpretation that the report lists for it, and no two of its rows share a byte.
8. Nothing is written but the file for `--layout`, so settings files are only ever read. That file is
   never left half written, and is never replaced if it holds anything but an earlier table. Provided
   that the table can be saved, the option changes neither the report nor the exit code.

## Other rules
Reading the input:
- A value has at most 20 digits before the point and 9 after. A scale, as a fraction in its lowest
  terms, has terms of at most a billion. Anything more is refused, and never rounded.
- A menu's numbers are compared and printed by value, so `1|1.0` has a choice twice, and `2.50` is
  suggested as 2.5. Words are compared as they're written, capitals included, and so are the names of
  settings.

The report:
- A settled or usable setting whose value never changed is marked as a possible coincidence.
- A clash names the settings that clash, and any that pushed them together. A setting that has one
  interpretation, and is unsettled only because of the clash, gets no advice.
- Without a menu, suggestions prefer a value between those noted, then the nearest outside them, then
  a first negative one, and last one with more decimal places.
- "Next" compares suggestions from menus by their promises. For a setting with more than 1,244
  interpretations, the promise is always 1,244, and the choice is the first that changes its value.

Saving the table:
- A line break in a setting's name is saved as the report shows it, as U+FFFD.
- The first line of the file for `--layout` ends at a line feed, or with the file. So a table whose
  rows end with bare carriage returns isn't replaced, and nor is a byte-order mark alone.
- Unusable input gives exit code 2 even if the table couldn't have been saved either.
