# Reviews

## 9 January 2027, at 1a6d1e6

I drove the built page in Chromium: odd titles and numbers, broken plan files, a full store, two tabs,
undo, printing, and libraries of up to 5,000 programs, on which no fill or standby took 2 seconds. My
own audit of downloaded weeks of all three lengths, with standbys on air, found no break of proved
rules 1 to 4. Each came back the same after an export, an import and a reload. I also ran about 38,000
random sessions of fills, refills, pins, repeated standbys, moves and closings on the planning code.

I found four bugs, none of them in exporting or importing a plan, and saw each on the built page.

Unless a case says otherwise, the week is that of 11 January 2027, with no targets or trailers, and
feeds run daily from 06:00 to 18:00 and from 22:00 to 06:00. A program runs 1:00:00, is rated S and
licensed for 2027, has never been shown, and has 1 showing left.

### Bugs, worst first

**1. A standby drops or moves a later day's pin that breaks no rule.**

- *Input.* A game runs on Saturday from 18:00 to 20:00. Routa 1 is on Saturday at 20:00, unpinned, and
  Routa 2 is pinned on Sunday at 21:00. Nothing else is booked. The library also has Film, which runs
  3:00:00 and has been shown before. Put the standby for 90 minutes on air.
- *Right.* Routa 1 goes to Sunday at 18:00, and Routa 2 stays pinned at 21:00, which is then in order.
  README.md says that a standby "puts pins first, then an exact fit", and "leaves a gap to save a pin".
- *It did.* Routa 1 goes to Sunday at 18:00, Film is added from 19:00 to 22:00, and the pinned Routa 2
  is dropped from the week. The page lists that under "Later in the week, to keep the rules", though
  no rule needs it. With no Film in the library, the pin is moved to 19:00, and 21:00 is left empty.

**2. A standby turns a first showing that it keeps into a rerun, and doesn't say so.**

- *Input.* The night feed starts at 00:30. A game runs on Saturday from 18:00 to 20:00. Routa 1 has 2
  showings left, and its only booking is on Saturday at 23:30, unpinned. Routa has a *Reruns* slot on
  Saturday at 23:30. Film runs 2:00:00 and has been shown before. Put the standby for 30 minutes on air.
- *Right.* 23:30 is still the first showing, as it is if there's no slot. README.md says that "only the
  scheduler's own hand turns a first showing into a rerun", even if that leaves a gap.
- *It did.* It adds Routa 1 at 20:30, and the running order calls the 23:30 showing a rerun. *What
  changes* has "Added Routa, ep. 1, Sat 20:30", and nothing about 23:30.

**3. A fill spoils a regular slot that the page said it would serve.**

- *Input.* Routa 1 has been shown before. Routa 2 is new, and is licensed from 13 January. Each has 2
  showings left, and there's a *Reruns* slot on Monday and Wednesday at 20:00. The Week screen says
  "2 awaiting a fill · 0 missed". Press *Fill the gaps*.
- *Right.* Both slots are served, as they are with Routa 1 on both days. README.md says that a fill
  "serves the slots first", and that the Week screen counts the slots that a fill would serve.
- *It did.* It puts Routa 2 on Wednesday at 18:00, and then lists Wednesday's slot as missed, since
  Routa 2 is "within 3 hours of its showing on Wednesday at 18:00". Five refills did the same.

**4. A running time with a fraction of a second is read as about 60 times too long.**

- *Input.* Give `0:30.5` as a running time, in the form or in the library's CSV. Or give `12:30.0` in
  the CSV, as a spreadsheet's mm:ss.0 format writes it.
- *Right.* It's refused, or read as about 30 seconds, and as 12 minutes 30 seconds. The form asks for
  "28:30 or 1:28:30", and nobody means hours by these.
- *It did.* It saves 30:05 and 12:30:00, with no warning.

### For the owner to decide

README.md or a claim allows each of these. I tried them, and each could hurt a scheduler.

- **An old file lowers an age limit or extends a license, unasked.** Film was rated 18, with a license
  that had ended. Importing a plan or a CSV that had it as S and licensed for 2027 brought no question,
  and a fill then put it on at 18:00.
- **A renamed program gets its showings back, unasked.** Film had used its last showing, and was renamed
  *Film (2017)*. An older plan brought it back as new, and an older CSV added it beside the renamed one.
- **A doubled space splits a series.** `Mökki kuntoon` 1 and `Mökki  kuntoon` 2 look alike in the
  library, but episode 2 had its first showing on Monday, and episode 1 on Wednesday.
- **A pinned rerun becomes the first showing, with no notice,** when a day's refill or *Clear unpinned*
  takes the earlier showing off. The reverse change does get a notice.
- **One more second can cost a pin on another day.** Lengthening the film before an unpinned Routa 1 to
  1:00:01 took off that episode and Wednesday's pinned Routa 2. Both were listed.
- **A bulletin that's waiting at 06:00 on Monday is never read.** The standby lists it as dropped, and
  says that it "fits to the second".
- **Moving a program to a time that the clocks skip** pins it at 04:00, with no notice.
