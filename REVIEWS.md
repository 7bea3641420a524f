# Reviews

Bugs 1, 4, 5 and 7 below have since been fixed, and so have the refill that rewrote what had aired under
a standby, and the freeze with long series. The rest still stands.

## 9 January 2027, at 1a6d1e6

I drove the built page in Chromium: odd titles and numbers, broken plan files, a full store, two tabs,
undo, printing, and libraries of up to 5,000 programs, on which no fill or standby took 2 seconds. My
own audit of downloaded weeks of all three lengths, with standbys on air, found no break of proved
rules 1 to 4. Each came back the same after an export, an import and a reload. I also ran about 38,000
random sessions of fills, refills, pins, repeated standbys, moves and closings on the planning code.

I found four bugs, none of them in exporting or importing a plan, and saw each on the built page.

Unless a case says otherwise, the week is that of 11 January 2027, with no targets or trailers, and
feeds run daily from 06:00 to 18:00 and from 22:00 to 06:00. A program runs 1:00:00, is rated S and
licensed for 2027, has never been shown, and has 1 showing left.

### Bugs, worst first

**1. A standby drops or moves a later day's pin that breaks no rule.**

- *Input.* A game runs on Saturday from 18:00 to 20:00. Routa 1 is on Saturday at 20:00, unpinned, and
  Routa 2 is pinned on Sunday at 21:00. Nothing else is booked. The library also has Film, which runs
  3:00:00 and has been shown before. Put the standby for 90 minutes on air.
- *Right.* Routa 1 goes to Sunday at 18:00, and Routa 2 stays pinned at 21:00, which is then in order.
  README.md says that a standby "puts pins first, then an exact fit", and "leaves a gap to save a pin".
- *It did.* Routa 1 goes to Sunday at 18:00, Film is added from 19:00 to 22:00, and the pinned Routa 2
  is dropped from the week. The page lists that under "Later in the week, to keep the rules", though
  no rule needs it. With no Film in the library, the pin is moved to 19:00, and 21:00 is left empty.

**2. A standby turns a first showing that it keeps into a rerun, and doesn't say so.**

- *Input.* The night feed starts at 00:30. A game runs on Saturday from 18:00 to 20:00. Routa 1 has 2
  showings left, and its only booking is on Saturday at 23:30, unpinned. Routa has a *Reruns* slot on
  Saturday at 23:30. Film runs 2:00:00 and has been shown before. Put the standby for 30 minutes on air.
- *Right.* 23:30 is still the first showing, as it is if there's no slot. README.md says that "only the
  scheduler's own hand turns a first showing into a rerun", even if that leaves a gap.
- *It did.* It adds Routa 1 at 20:30, and the running order calls the 23:30 showing a rerun. *What
  changes* has "Added Routa, ep. 1, Sat 20:30", and nothing about 23:30.

**3. A fill spoils a regular slot that the page said it would serve.**

- *Input.* Routa 1 has been shown before. Routa 2 is new, and is licensed from 13 January. Each has 2
  showings left, and there's a *Reruns* slot on Monday and Wednesday at 20:00. The Week screen says
  "2 awaiting a fill · 0 missed". Press *Fill the gaps*.
- *Right.* Both slots are served, as they are with Routa 1 on both days. README.md says that a fill
  "serves the slots first", and that the Week screen counts the slots that a fill would serve.
- *It did.* It puts Routa 2 on Wednesday at 18:00, and then lists Wednesday's slot as missed, since
  Routa 2 is "within 3 hours of its showing on Wednesday at 18:00". Five refills did the same.

**4. A running time with a fraction of a second is read as about 60 times too long.**

- *Input.* Give `0:30.5` as a running time, in the form or in the library's CSV. Or give `12:30.0` in
  the CSV, as a spreadsheet's mm:ss.0 format writes it.
- *Right.* It's refused, or read as about 30 seconds, and as 12 minutes 30 seconds. The form asks for
  "28:30 or 1:28:30", and nobody means hours by these.
- *It did.* It saves 30:05 and 12:30:00, with no warning.

### For the owner to decide

README.md or a claim allows each of these. I tried them, and each could hurt a scheduler.

- **An old file lowers an age limit or extends a license, unasked.** Film was rated 18, with a license
  that had ended. Importing a plan or a CSV that had it as S and licensed for 2027 brought no question,
  and a fill then put it on at 18:00.
- **A renamed program gets its showings back, unasked.** Film had used its last showing, and was renamed
  *Film (2017)*. An older plan brought it back as new, and an older CSV added it beside the renamed one.
- **A doubled space splits a series.** `Mökki kuntoon` 1 and `Mökki  kuntoon` 2 look alike in the
  library, but episode 2 had its first showing on Monday, and episode 1 on Wednesday.
- **A pinned rerun becomes the first showing, with no notice,** when a day's refill or *Clear unpinned*
  takes the earlier showing off. The reverse change does get a notice.
- **One more second can cost a pin on another day.** Lengthening the film before an unpinned Routa 1 to
  1:00:01 took off that episode and Wednesday's pinned Routa 2. Both were listed.
- **A bulletin that's waiting at 06:00 on Monday is never read.** The standby lists it as dropped, and
  says that it "fits to the second".
- **Moving a program to a time that the clocks skip** pins it at 04:00, with no notice.

## 9 January 2027, a second look, at 5fb83a1

I looked where the review above didn't. On the built page in Chromium, with real mouse and key
events, I tried the chooser, dragging, double clicks, Ctrl+Z in dialogs, renaming a series, numbered
trailers, 15 odd CSV files, a Finnish locale, a phone's width, a frozen tab, the Back button, five
closings in a row, and series of up to 1,000 episodes.

I also ran 20,000 random sessions on the planning code, which mixed edits to the library, the events
and the slots with placing, filling one gap, refills, standbys and taking them back. None panicked,
no edit lost a booking unreported, and no refill changed another day. After every step, the plan's
file and the library's CSV came back the same. These sessions had no numbered trailers.

I found three more bugs, and saw each on the built page. The cases have the same defaults as above.
The code hasn't changed, so bugs 1 to 4 are still open.

### Bugs, worst first

**5. A trailer with a number is held to episode order, which costs pins and leaves gaps.**

- *Input.* Promo 1 and Promo 2 are trailers of 0:30, with those numbers under *Episode*. A game runs on
  Saturday from 18:00 to 20:00. Promo 1 is on Saturday at 20:00, unpinned, and Promo 2 is pinned on
  Sunday at 18:00. The library also has Film, which runs 2:00:00. Look at the standby for 120 minutes.
- *Right.* Sunday is left alone. SPEC.md puts only first showings in order, and README.md says that "a
  trailer has no first showing", and that a standby "changes nothing after its return to the plan
  unless it holds up a first showing".
- *It did.* It drops Sunday's pin, "to keep the rules", and puts Film there.
- *Also,* if Promo 1's license ended unused, Promo 2 can never air. The chooser says that "Promo, ep. 1
  has to be shown first". With a film of 3:59:30 that has 7 showings, and 100 for each promo, a fill
  leaves 30 seconds open every evening. With the numbers in the titles, it fills every second.
- *Also,* a trailer titled Routa, numbered 7 and shown before, keeps Routa 1 to 6 off the air. Their
  slots are all missed, since "Routa, ep. 7 has gone out already".

**6. *Choose a program* doesn't offer a program that may go there, even by its full name.**

- *Input.* Routa has episodes 1 to 200, all shown before. Episode 1 runs 28:00, and the others 28:30.
  Click Monday's gap, press *Choose a program…*, and search for `Routa, ep. 1`.
- *Right.* Episode 1 is offered. It breaks no rule, and there's no other way to book a given program.
- *It did.* It lists 100 other episodes, from ep. 10 on, and doesn't say that there are more. Enter pins
  ep. 10. `Routa 1`, quotation marks and a closing space find nothing. *Replace…* likewise didn't offer
  a film called Routa, beside 100 episodes of that name that fitted the time better.

**7. One digit after a point is read as units, so 28.5 minutes becomes 28:05.** This is akin to bug 4,
but has no third part.

- *Input.* Give `28.5` as a running time, in the form or in the library's CSV. Or give `28.3` in the
  CSV, which is what a spreadsheet makes of the Finnish `28.30` if it takes that for a number.
- *Right.* It's refused, as a bare `28` is, or read as 28:30. Nobody writes 5 seconds as `.5`.
- *It did.* It saves 28:05 and 28:03 with no warning, so the next item is due before the program is
  over. An event that starts at `20.3` is likewise saved as 20:03.

### For the owner to decide

README.md allows each of these, or says nothing of it. I tried them, and each could hurt a scheduler.

- **A refill rewrites what has aired, even after a standby has gone on air.** I filled the sample, put
  Saturday's hockey standby on air, and pressed *Refill around pins*. Counting what had gone out by the
  end of the game, eight programs then had more showings than their rights allow, with no warning.
- **One episode stops a *Reruns* slot week after week.** Routa 1 to 3 had been shown, and only episode 2
  was rated 16. A slot on three days at 20:00 was served once, and then missed eight times over three
  weeks, though episodes 1 and 3 could have gone there. Each miss was listed.
- **Long series freeze the page.** I used the sample's events and trailers, and series that were four
  fifths unshown, with weekday slots and a fifth of the showings pinned. With 10 series of 500 episodes,
  a fill took 13 to 18 seconds, and a standby up to 27, again at each move of the slider and on *Keep
  this standby*. With 5 of 1,000, a standby took 67 seconds. With 20 of 100, nothing took 5.
- ***Take that back* doesn't bring back what the standby dropped.** The game was on time again, but the
  pinned film after it and the kept standby were still gone, with no notice. Only Undo restores them.
- **Two games' standbys download under one name.** On the sample's Saturday, the skiing's and the
  hockey's are both `standby-2027-01-16-plus-30.csv`, so the control room could get the wrong one.
- **A target that can't be read is dropped without a word** when she leaves the field. In an English
  browser, typing `7,5` and pressing *Fill the gaps* fills for the old target of 0, and says "Met".
- **A pin does give way to a longer program, if that's pinned too.** README.md says "unless that's
  pinned". One second more on the pin at 18:00 took off the pin at 19:00. It was listed.
- **A title's capitals can't be corrected** if a trailer shares it. Saving `routa` as `Routa` for the
  whole series closed the form, changed nothing and said nothing.
