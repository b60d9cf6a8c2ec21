# Notes

## Open questions
None.

## Rules that always hold
1. Every field that's proposed reproduces its known value in every example.
2. When several interpretations fit, all of them are listed, and none is called certain.
3. Adding an example never brings back an interpretation that an earlier example contradicted.
4. An interpretation that fits is removed only if it overlaps a settled field, and nothing that's
   listed overlaps one.
5. If the device takes the suggested value and no other byte changes, the new example rules
   something out, whichever interpretation is the true one.
6. My settings files are only read, and never changed.
7. For a usable setting, all the listed interpretations write the same file, for every choice, from
   every example that notes it.
8. A setting with a menu gets a suggestion just when some choice is sure to rule something out, and
   it's always such a choice.
9. The saved table has just the settings that the report calls settled or usable, each with an
   interpretation that the report lists for it.
10. The file for `--layout` is never left half written.
11. Without `--layout`, nothing is written. With it, the report and the exit code are the same,
    provided that the table can be saved.
12. A file that holds anything but an earlier table is never replaced.
13. No two rows of the saved table share a byte.

They hold for positions in a menu, and for words, as they do for scales and numbers.

## Other rules
- Offsets count from the start of the file. Files may differ in size, but a field has to lie inside
  every file for which its value was noted.
- If removing overlaps would leave a setting with nothing, then nothing is removed or settled, and
  the report names the settings that clash, and any that pushed them together.
- A settled field whose value never changed is marked as a possible coincidence.
- Without a menu, suggestions prefer a value between those noted, then the nearest outside them, then
  a first negative one, and last one with more decimal places. They start from the last file that has
  a value for the setting. If an interpretation can store none of those, there's one more that it
  can, provided that one is sure to rule something out.
- A value has at most 20 digits before the point and 9 after. A scale, as a fraction in its lowest
  terms, has terms of at most a billion. Anything more is refused, and never rounded.
- A menu's numbers are compared and printed by value, so `1|1.0` has a choice twice, and `2.50` is
  suggested as 2.5. Between bars, anything that can't be read as a value makes all the choices words.
  Words are compared as they're written, capitals included, and so are the names of settings.
- A choice is sure to rule something out if, whichever listed interpretation writes it, some listed
  one no longer fits the file. What a new example might remove for overlapping isn't counted.
- A usable setting isn't settled, and removes nothing. Only a setting that would itself be usable can
  stop it from being so, if their rows would overlap. One that has no menu never does.
- A setting that has one interpretation, and is unsettled only because of a clash, gets no advice.
- "Next" compares suggestions from menus by their promises. For a setting with more than 1,244
  interpretations, the promise is always 1,244, and the choice is the first that changes its value.
- The table is saved before the report is printed, so it's there even if the report is then lost.
- A line break in a setting's name is saved in the table as the report shows it, as U+FFFD.
- The first line of the file for `--layout` ends at a line feed, or with the file. So a table whose
  rows end with bare carriage returns isn't replaced, and nor is a byte-order mark alone.
- Unusable input gives exit code 2 even if the table couldn't have been saved either.
