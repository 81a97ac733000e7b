# Reviews

## 2027-01-07, of bc34a77
One bug, and no wrong answer from an audit whose stepping functions agree.

### Bug: a program that audits can't be released
**Input.** Make a program with `stet new caller tool`, and delete its sample src/main.tests,
src/rules.stet and test/run.sh. Run `stet add PATH/TO/THIS/FOLDER you/series`, put README.md's first
example in src/main.stet, unchanged, and run `stet release`.

**Right answer.** It builds out/main. SPEC.md asks for "a package that other programs import", and
`stet release` is how a program ships. The ticket on voids also said that programs that make only
the older calls work unchanged.

**What it did.** It exits with 1 and builds nothing. There are 7 errors, all in the package:

```text
deps/you.series/arrivals.stet:115:17: error: unproved: This range may be out of bounds, and `must only
panic explicitly` covers it. This is in package `you/series`. Its author needs to fix it.
```

The others are at arrivals.stet:116, breaches.stet:42, 43 and 44, excuses.stet:92 and
explanations.stet:31.

- A program that just audits 9, 1, 5, 2 against the Ints 1 to 10 gets the same errors. With the same
  toolchain, that program releases with the package as of 59cebd9, and fails as of 7cbc81d.
- A caller of `audit_each` gets 11 errors. README.md's example gets 8 once it has claims on a
  function of its own that calls `audit`, as README.md advises.
- It doesn't help to give `--thorough`, or to run `stet prove deps` first.
- Nothing warns of it beforehand. The caller's `stet run`, `stet build` and `stet prove` pass, and
  so does `stet release` in the package's own folder.

### For the owner to decide
These are known or look deliberate, but each could hurt a user.

1. **Another series' report can be accepted, with a wrong answer.** Ann and Bo each expect 1 to 3,
   and only Ann's came. Bo's series, given Ann's report, gives no missing values and no error, and
   Ann's, given Bo's, gives 1, 2, 3. Likewise a series of 1 to 100 that voids 1 to 4 gives 1, 3, 4, 6
   for the report of a series of 1 to 6 with items 2 and 5. NOTES.md allows this, but cameras with the
   same bounds are the usual case among mixed items.
2. **A wrong `:after` hides a lost value.** Take multiples of 5 whose `place_of` gives
   `:after(n / 5)` between steps, which is wrong only below 0. With bounds -3 to 10 and items 5 and 10,
   the report is clean, though 0 never came. With bounds -10 to 10, an excuse from -10 to -1 excuses 0.
   README.md gives this limit, and the owner has settled that such functions aren't refused.
3. **Stepping functions that disagree chase what came, and hide a breach.** If `place_of(3)` is
   `:nowhere`, an item 3 is a stray and 3 is given as missing. If 3 was voided, there's no breach,
   though the report isn't clean. If `value_at` gives 2 for places 2 and 3, the missing values of 1 to
   4 are 1, 2, 2, 4. The same limit covers this.
4. **Taking one missing value costs work for every gap.** NOTES.md's rule 6 says that it "adds work
   only for those that I take", but its last rule has every gap checked first, and both can't hold.
   Taking just the first invoice costs 0.09 ms with 1,000 gaps and 138 ms with a million, whose audit
   takes 228 ms. So one call is cheap, but a hundred take 14 s. One of the two rules needs rewording.
5. **A long reason multiplies memory.** One void over a million items, with a hole between each two,
   peaks at 278 MB with a reason of 10 bytes, and 4.2 GB with one of 2,000. README.md mentions the
   copies.

### What was tried
All of it was from separate programs that added the package, apart from the scripts in test/.
- 60,000 random reports from `audit_each`, against a model in Python that visits each value. It
  compared stretches, repeats, strays, explanations, totals, breaches, idle excuses, refusals, both
  searches and the missing values. All agreed.
- Odd invoice names (signs, extra zeros, spaces, other digits, empty, too large for an Int), floats
  with NaN and -0, a series that counts down, a leap day, the year 9999 and both ends of Int.
- Going through the missing values twice, stopping early, and excusing a million of them on the way.
- Two million items that were sorted, reversed, shuffled or mostly ties, 200,000 series whose names
  differ only in their high bits, and stepping functions that hold a table of a million. None took a
  second. The times in README.md held for large.stet, large_each.stet and large_reasons.stet.
- Building a `Series` with braces, to get around its rules. The compiler refuses it.

## 2027-01-07, a second review, of 481268f
No new bug, and no wrong answer. This one looked where the review above didn't.

**The bug above is still there.** README.md's first example still fails `stet release` with the same
7 errors. It also stops `stet release --lib python` and `--lib js` of a library that calls `audit`,
and a program that adds the archive that `stet publish` writes.

### For the owner to decide
The five items above are still open. These are new.

6. **Some programs from before voids don't work unchanged,** as that ticket said they would. Take
   bounds 1 to 3 and items 1 and 3. One series excuses 2, and another excuses 2 and then 7 to 8.
   Their reports were `==` as of 59cebd9 and aren't now, since one lists an idle excuse. Nor does the
   first equal a `Report` that's built from its own `stretches`, `repeats` and `strays`. Neither
   gives a warning. And the pattern `Report { stretches, repeats, strays } = …` no longer compiles.
   The same ticket asked for the four new lists, so this isn't counted as a bug.
7. **Each series has its own copy of any table that its stepping functions hold.** With
   `place_of: find(index, _)` and `value_at: pick(names, _)` over 10,000 names, 2,000 series that are
   made from one `Stepping` peak at 2.3 GB. With the tables in `Frozen.of(…)` it's 13 MB. In a `--dev`
   build, each call of `missing_values` also takes longer with a larger table: 26 ms for three values
   among a million names, where `stet build` takes under a microsecond. A calendar that many series
   share is a likely use, and README.md doesn't mention `Frozen`.
8. **A published package spares its users no proofs.** `stet publish` passes, but takes over 12
   minutes on four cores and gives 238 `not-assumed` warnings. It says that programs that trust the
   package "will have to prove the claims that they rely on". README.md only offers `stet add` of the
   folder, so this matters only if the package is to be published.

### What was tried
All of it was from separate programs that added the package.
- Other targets: a library that calls the package, built for Python, JavaScript and WebAssembly. Each
  agreed with a model in Python on 20,000 random audits, with places around 0, ±2^31, ±2^32, ±2^53
  and both ends of Int, gaps of any width, and up to 3,000 items and 300 excuses.
- One known answer in 24 types of value, through `audit`, `audit_each` and `missing_values`. They
  included records, variants, a recursive type, optionals, tuples, lists, arrays, Sets, ranged types,
  u8, i128, Char, Moment and Frozen. Records and variants were tried as the names of series too.
- Copying a series and then excusing more, copying the missing values partway through, one loop over
  them inside another, the iterator's `count`, `get`, `last`, `has` and `filter`, a reason that's
  read from the series' own ledger, and 200 audits of one series through `tasks.map`.
- A million items and a million overlapping excuses with reasons, in six orders that are hard for a
  sort, such as organ pipes, two far outliers and keys that differ only in their high bits. None took
  2 s on a busy machine. A void with a reason of 100,000 bytes over a million excuses took 0.4 s.
- README.md's advice on proving a rule for your own types. A caller with Text values and names proved
  claims on its own calls of `audit`, `audit_each` and `missing_values`, in under 25 s a run.
