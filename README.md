# Fix the Name on a Booking

This page guides a call center agent whose caller says that the name on her booking is wrong. It compares that name with her passport's, and decides whether the difference is **formatting**, a **correction** or **another traveler**. It then gives the remedy, the proof to collect, the fee and a letter-by-letter readback.

Nothing is saved or sent, and no real booking is changed. The policy is made up, and the **Policy** button shows all of it. The page is written in Stet, whose pages are experimental and have been tried mostly in Chromium.

## Take a call

Run `stet run --watch`, and open http://127.0.0.1:8080.

1. Under **On the booking**, type the surname `SMYTH` and the given names `JOHN MR`. Under **In the passport**, type `Smith` and `John`.
2. The page lines the names up. MR is green, since a title is formatting. The Y is amber and underlined, and the count is "1 letter changed".
3. Answer its three questions with **Never changed**, **Same date** and **Only our flights**.
4. The outcome is "Correct the spelling". The name to enter is SMITH/JOHN, the proof is "Passport photo page", and the fee is "None". The readback begins with S as in Sierra, and stresses the I.
5. Press **Copy call note**, so that the next agent has the name first booked.

To see corrections add up, press **Next call on this booking**, type the passport `Smith` and `Joan`, and answer **Same date**. The count is now "2 letters changed", since it starts from SMYTH/JOHN MR, and the fee is $25.

You can also pick a sample call, or paste `SURNAME/GIVEN` or a passport's first machine-readable line into one field. For a family, use **Add a traveler** or **Paste a list**, and choose each traveler in turn with a click or the arrow keys.

## The rules

Three rules must always hold.

1. **Differences caused only by the booking system's formatting never incur a fee.**
2. **Changed letters are counted from the original booking,** so small corrections can't add up to a transfer, even when each call reaches a different agent.
3. **A person with a single name can complete the interview.** Either field may be left empty.

A name has up to 78 Latin letters, and anything else is refused with a reason. Below, a name in capitals is on the booking, and any other is in the passport.

### Formatting

- **Spacing and accents.** Spaces, hyphens and apostrophes aren't counted. An accent may be dropped or spelled out, and never makes the count higher than the plain letter would. The spelling with the lower count is entered, and a tie may go either way, so MEULLER becomes MUELLER and MLLER becomes MULLER.
- **Words in the wrong field** are put back. The fields may be swapped, or split before any word. The last word of either may be at the end of the other, as in SMITH/JOHN JR for Smith Jr./John. The last part of a hyphenated surname may be at either end of the given names, as in GARCIA/LOPEZ MARIA for García-López/María, but no other hyphen ends a word. A suffix or surname that only one side has is counted.
- **Middle names** may be left out, or written as separate initials.
- **Joined initials** aren't counted if they're those of the next given names, in order. One is joined to the first name, as in JOHNAMR for John Andrew. Several are joined to it or follow it as one word, so JOHNMD and JOHN MD match John Michael David, but JOHN DM doesn't. Letters that a title or a cut already explains aren't initials.
- **Titles** are only those on the Policy sheet. One from MR to SIR may be joined to the given names, a single name or the end of the line. Letters on the front of the passport's surname are always counted, so MASTERSON is six from Son. Those from CAPT to INF are only titles as separate booked words that the passport lacks, and in a passport they're part of the name.
- **A cut** needs a booking that's full, at 24 letters or 20 of the surname, and has to leave four letters of both the first name and the surname. If the booking is shorter, or a title after the name fills it, the missing ending is counted and the page says why.
- **A single name** may be written twice, or have FNU, LNU, NFN, NLN, XXX, UNKNOWN, NOFIRSTNAME or NOLASTNAME as a filler. NA is a name, as in Li Na.
- **The start of a title, filler or repeat** is taken for the whole of it at the end of a full line, as in MUHAMMAD RIZKY PUTRA/UNKNOW.

On a booking of one, formatting asks no questions, with three exceptions. None has a fee, but the last two can call for a document. On a booking that was never changed, only the first can lead to a refusal.

- An outcome that relies on a joined initial needs the same date of birth, since PAULA may not be Paul Anthony.
- A move, or a cut of anything but middle names, waits to hear whether the booking was changed, and if so waits for the original. Names are only moved after a check against that, and a cut gets the next check.
- A booking that's known to have only been corrected is only left alone for a passport that's at most a misspelling of its original. Otherwise ALEX could become ALEXAND, fill the line, and pass for Alexandrina. **Next call on this booking** remembers whether the last change took a document. On a new call, a booking is taken as only corrected if it's at most a misspelling of its original, when it's read with the passport's hyphens.

### Corrections

- **A misspelling** is up to three letters, and two swapped neighbors count as one, accent or not. Each field has to keep as many letters as it changes, and the booking has to have half of the passport's first name and half of its surname. So SMITH/TOM MICHAEL and SMITH/MR aren't misspellings of Ann's name.
- **A larger change** needs a document that shows the name first booked, or else it's another traveler. A marriage or a divorce is offered only if the first name is at most misspelled, whatever became of the middle names. BILL for William, or GARCIA for García López, takes a second ID. A marriage doesn't start the count again, so later changes need the certificate again.
- **Every correction** needs the same date of birth and the passport's photo page, even one that undoes an earlier change. If the original name can't be found, the interview waits for it.
- **The fees** are $25 for a repeat correction and $30 for a documented change. A partner flight adds a $50 reissue to any spelling correction or documented change. A first correction is otherwise free, even after a fix to the formatting, and undoing a change is always free.
- **The name to enter** is the passport's, with FNU beside a single name. A correction may leave out middle names, but a new name or a new booking has them all.
- **Once a name has been changed for a passport, the next call leaves it alone for that passport.** So JEAN PIERRE, first booked as JEAN, needs no second document for Jean-Pierre.
- **A pasted passport line can only confirm a name,** since it may respell an accent, stop at 39 characters or be misread. If a letter is counted against it, there's no outcome until the name is typed as printed. That includes letters from the original, unless the booking is left alone without counting them. Otherwise it works like the typed name. The page only knows such a line by its `<` signs, so a name that's copied from it by hand is taken as printed.

### Several travelers

A booking holds one to nine travelers. One with no passport typed is **Not checked**, and one with neither name typed is ignored everywhere. Four more rules must always hold.

4. **A passport never gets a name changed when it already fits another traveler who has its date of birth.**
5. **One traveler's document, date of birth or history never counts for another.**
6. **The total is the travelers' own fees plus one reissue at most,** whatever order they're listed or interviewed in.
7. **The shares add up to the total exactly,** and the summary and the call note give a traveler the same share.

- **A clash.** Once a name can't be left alone, its passport clashes with any other traveler, checked or not, against whose booked name or passport it counts no letters. The page asks whether each is booked with this date of birth, before any other question but the printed name. If a booking matches as it stands, the history or date of birth that rules it out comes first. Any "Yes" ends with **This passport is already on the booking**, and nothing is changed, charged or offered. While any booked name can't be read, the only outcome is **No change is needed**.
- **The total** appears once somebody has an outcome and nobody is waiting, and only then can the call note be copied. The reissue has a line of its own if anyone would pay it alone, and those travelers are never told that there's no charge. New fares are apart from the total and the shares.
- **A share** is a traveler's own fee and part of the reissue. Everybody with an outcome has one, even if it's $0, except on a booking of one. Those who would pay the reissue alone divide it in whole dollars, and the earliest listed pay any left over, so three pay $17, $17 and $16. A move or an undone change takes no part of it, and that caller is told that there's no charge.
- **A pasted list** replaces the travelers, dropping anything in round brackets. Each number such as `2.` starts a name, which may run on to the next line, and with no numbers each line is a name. More than nine names, an unreadable name or an unpaired bracket refuses the whole list, with a reason.
- **The summary** only breaks a name of up to 24 letters at a space or after the slash, at 1280 pixels wide and on a phone.

### What's remembered

- Editing a booked name forgets every answer about that traveler, and editing the passport forgets the document and the date of birth. Either edit forgets the answers about that traveler's clashes.
- The partner question is answered once for everybody. It's forgotten when a list is pasted, or when the name on a booking of one is edited.
- An answered history stays on the page and can be edited, whatever the outcome and even with no passport. A locked one is shown once a passport is typed.
- **Next call on this booking** is offered once there's a total and some name changes. It carries the travelers forward in order with the partner answer, and clears the passports and the other answers. It locks every booked name and as much of each history as is known, so a missing original can still be typed. An unchanged traveler gains no earlier change, and nobody can be added, removed or pasted over.
- **New call** and the sample calls start afresh. For ten seconds, each call that's replaced or loses a traveler has its own **Undo**, which names it and brings it back just as it was, locked or not. An Undo can itself be undone.

## Limits

### A booking can reach someone else

- On a new call, the history is only as good as the agent's answer. A wrong **Never changed** starts the count again, and a wrong or half-typed original passes for a marriage, so a cut name is left alone.
- Formatting that isn't a move or a cut doesn't ask about earlier changes, and nor does the order of a single name's words. So once ANN has been corrected to JOANN, a new call leaves it to Jo Ann. **Next call on this booking** catches that.
- A booking that looks renamed is left alone for any name that it's a cut of. On a new call, corrections can look like that, as when FEATHERSTONEHAU/ALEXANDRA becomes FEATHERSTONEHAUGH/ALEXAND, or MARY becomes MARY ANNE and the passport then says Mary-Anne.
- Part of a name can pass for a title, with no question. KHAN/NASIR is left alone for Khan/Na, SMITH/ADAMS for Smith/Ada, and LORD/JOHN for the single name John.
- The end of a full line can pass for a cut title or filler, with no question. FEATHERSTONEHAUGH/ANDREAS is left alone for Andrea, since S may begin SIR. After a surname of 20 letters, NOLA may begin NOLASTNAME.
- A booking of over 24 letters is still taken as cut, so RODRIGUEZ HERNANDEZ/CHRISTIAN is left alone for Christiana with no date of birth.
- A short first word can't be told from an unknown title such as SGT, so SMITH/TOM ANN is a misspelling of Smith/Ann. WANG/FNU is one of Wang/Fan.
- A missing first name may borrow letters from the middle name, so SMITH/MARGARET is a misspelling of Smith/Mia Margaret.
- A pasted line has no hyphens, so it confirms SMITH/MARY for Mary-Ann.
- Maria's passport can still correct SMITH/MARIO if she's left off the list, or is booked as SMYTH/MARIA with no passport typed.

### A fair caller can be charged, refused or misnamed

- A name with A/L has to be typed without it, since the slash is refused or is taken to part the fields.
- A single name that's written twice has to be the same both times, so SUKARNI/SUKARMI counts seven letters against Sukarni.
- A slip that spells a title is taken for one. WAHYUNI/SIR counts three against Sri, and VAN DR BERG/ANA four against van der Berg/Anna, and both need a document.
- A title's word is dropped from the front of a passport's name, so Sir Michael is entered as MICHAEL.
- A title that's joined to the first name is counted if another word follows, so SMITH/JOHNMR JR is two letters from Smith/John Jr.
- A joined title in front is counted before a wrong letter, or DRAKE would be one letter from Jake. So MRSKATHERINE counts four against Catherine, though MRS KATHERINE counts one.
- A title that's joined to a middle name in front of the surname can be counted if the middle name is one letter, or the surname is cut. MRP SMITH/JOHN counts three against Smith/John Paul.
- A cut that leaves under four letters is counted, so WOLFESCHLEGELSTEINHA/MRHU is two letters from Hubert.
- Swapped fields need the certificate again after a marriage, as JANE/JONES does if it was first booked as SMITH/JANE.
- Initials that are run together have to come straight after the first name, so JOHN M DP is counted against John Michael David Paul.
- Only Ä, Ö, Ü, Ø, Å and Đ have a second spelling, so SZUECS is a letter from Szűcs.
- Only one field can have a filler, so LNU/FNU SUKARNI is three letters from Sukarni.
- When an accent's spellings tie, a short name with several slips can rarely need a document that the plain letter wouldn't, at the same count.
- A twin can be told that his passport is his sister's. Smith/Paul Anthony fits both SMITH/PAULA and SMYTH/PAUL, so his surname can't be corrected.
- The next call carries the whole name, though the system may cut it. After FEATHERSTONEHAUGH/ALEXANDRA is entered, Alexandria costs $25, though a new call on the cut name needs no change.
- Undoing a change doesn't bring back a middle name, so SMITH/JON, first booked as SMITH/JOHN MICHAEL, is entered as SMITH/JOHN.

### A second correction can escape its $25

- It's free if the first added a hyphenated part, as when KIM/MIN is corrected for Min-Ji and then for Min-Jin.
- It's free if it changes the same letter in another place, as when SMYTH/BRIAN is corrected for Smith/Bryan and then for Smith/Brian.

### Some names can be read in two ways

- LORD/JOHN is Mr. Lord, unless the passport has a single name. LADY is also tried as a misspelling, so it's two letters from Leidy.
- A marriage isn't offered for JANEMARIE and Jane, which look like ALEXANDRA and Alex. Nor is it for JAYNE/SMITH and Okafor/Jane, who may be a Mr. Jayne.
- Only JR, SR, JNR, SNR, II, III and IV are suffixes. Any other word after the first name is a middle name, and may be left out.

### The page

- In the summary, a word of over 24 letters may break anywhere, and long names can make the table scroll sideways between a phone's width and about 1000 pixels. At 360 pixels or less, the outcome may break a name inside a word.
- If **Undo** brings back a locked call while **Paste a list** is open, the page says that the travelers were replaced, but throws the list away.
- In Chromium on a four-core machine, a keystroke takes about 0.1 s with nine five-word names. It takes about 12 s with nine made-up names of 78 letters in 38 words.

## What's proved

`stet prove --thorough` proves the following for every pair of names, within three bounds.

- The proofs go by the page's own count, so they can't catch real letters that are taken for a title, a filler or an accent.
- They start once the typed text has been read as letters, and the passport's titles have been dropped.
- Unless a name is left alone, a clash or an unreadable name can hold up or replace the outcome.

The proofs about formatting and the count are these.

- **Formatting counts no letters,** in any mix that rules/formatting_spec.stet defines. That has spacing, accents, words in the wrong field, middle names, cuts, whole or cut fillers and whole repeats. It allows one title from MR to SIR in front of a field, and another after it.
- **If no letter is counted, there's no fee.** A booking that was never changed is then left alone or has its names moved, and only asks the questions under Formatting.
- **Until the original is known, no booking is changed.** It's only left alone if it has the passport's whole name, apart from middle names and an accent's extra letter.
- **The count misses no letter.** Each is matched, counted or set aside, and only whole words or a surname's last part are moved. A letter of the passport's first name or surname is only set aside for an accent or a cut.
- **Each field gets the lowest count that its line-up allows,** which can still be too high for a slip that's mixed with formatting.

The proofs about who gets the booking are these.

- **A misspelling** is at most three letters from the original, which has half of the passport's first name and half of its surname.
- **A marriage or a divorce** keeps half of the first name. Its field is within three letters, apart from words at the end and a missing suffix.
- **Small corrections never add up.** Once the original is known, no run of calls changes a booking by more than a misspelling of it, without a document and the same date of birth. Nor is a booking that was only corrected left alone for more than that, and a change is only remembered as documented if that traveler showed a document. Retyping the booked name or its history, or pasting a list, starts the count again, but never after **Next call on this booking**.
- **The same date of birth** is needed for any letter that's counted between the booking and the passport, or any joined initial that the outcome relies on. Every correction lists the photo page.
- **A pasted line** never leads to a fee, a correction or a refusal over the name. If a letter differs from the booking, the page only asks for the printed name.
- **Rules 4 and 5** hold. No name is changed and no new booking is offered until every booked name can be read and every clash has a "No". "Already on the booking" needs a "Yes", costs nothing and has no name to enter.
- **No date of birth, document or answer about a clash** outlasts a next call, or an edit to the names that it was given for.

The proofs about the outcome are these.

- **The name to enter** is the passport's, field by field and in order. The readback says each letter but the FNU once and in order, with a word that begins with it.
- **The fees** are the Policy sheet's, and one of several travelers is shown theirs without the reissue. A booking that was never changed pays no repeat fee, and its first misspelling is corrected free, given the same date of birth, a typed passport and no partner flight.
- **The interview can always be finished,** for a single name as for any other. It asks at most five questions and one for each clash, and only waits for something that it has asked. Its rules always end, and can't crash short of running out of stack. An answered history stays among the questions, unless it's locked.
- **The total and the shares** are as under Several travelers, and add up exactly for any order of the outcomes. No share is negative, or more than that traveler would pay alone.
- **The next call** loses nobody who has a name typed, keeps each known original and the partner answer, clears the rest, and lets nobody be added.
- **A pasted list** is only taken with one to nine names that can all be read.

## What's only tested

`stet test --thorough --scripts` tests the rest, with examples and with drawn names that go through a separate model of the booking system.

- **Reading the typed text** is only tested, including accents, suffixes, a passport's titles and fillers, and how a list is split. That every letter comes out from A to Z is also checked at run time.
- **Some formatting** is outside the proof. That's the titles from CAPT to INF, several titles in a row, a name that's also a title, a cut title or repeat, a filler after a title, a word that's only last because a middle name was left out, and joined initials, with their order. A title that's joined to a whole middle name in front of an uncut surname, as in MRPAUL SMITH/JOHN, is tested with drawn names.
- **The choice of reading** is only tested. That's which letters of a booking are set aside, which order of words or equally good line-up wins, whether a misspelled name is taken as cut, and that an accent counts as its nearest spelling and never raises the count.
- **That a fair caller is recognized** is only tested. That covers an ordinary misspelling or marriage, the next call leaving a changed name alone, and a corrected booking still looking only corrected on a new call.
- **Which corrections are repeats** is only tested, since the proof of the fees decides that as the page does.
- **Some of the handling of travelers** is only tested. That's giving each interview the right names, the order of the questions, which traveler a clash names, and that outcomes don't depend on the travelers' order. It's also that a new call or a pasted list clears the answers, and that the next call keeps the order and lets nobody be removed.
- **The wording** is only tested. That's the summary and the call note with their shares and new fares, any proof but the photo page, which letters are stressed, and the spaces, accents and middle names in the name to enter.
- **The page itself** is only tested, with its controls, focus, locks and Undo. Page tests take the call above and every sample call, and take nine travelers through by keyboard and on a phone. In Chromium, they measure that the summary splits no word, at 1280 pixels and on phones down to 320.

## The code

| In site/src | What it has |
|-|-|
| rules/name, latin, slot | Typed text as letters from A to Z, and the room in each field |
| rules/title_marks, excuses, cut_words, joined_initials | What formatting can explain |
| rules/lineup, pairing, pair_field | The line-up of one field |
| rules/arrangement, compare | The ways to put the words in the fields, and the choice of the best |
| rules/comparison, first_name | Whether a difference is small, and keeps the first name |
| rules/policy, booking, interview, ticket | The policy's numbers, the questions, the ruling and the name to enter |
| rules/columns, advice, readback, call_note | What the page shows and says |
| rules/form, party, and desk | The call in progress: one traveler, everybody with their clashes, and Undo |
| rules/name_list, bill, samples | The pasted list, the total with its shares, and the sample calls |
| rules/*_spec | The definitions that claims use, apart from a few at the foot of their own modules |
| rules/formatting_proof, repeat_calls | Proofs, which the page never runs |
| rules/booking_system.tests | The model of the booking system |
| app, views/ | The markup, each view with its own styles |

`stet release` writes the site to site/dist. The page uses Stet's look, icons, dialog, toasts and tabs, and extra/data_table for the summary. It leaves extra/diff_view, which marks whole lines and words, since a line-up needs single letters and the reason for each. The Policy sheet's five fixed fees are a plain list.
