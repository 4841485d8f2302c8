# Reviews

## 2027-01-09, at ea9a6ee

I tried about 60 hand-picked pairs of names against the rules, and 3,000 made-up bookings with formatting and at most one slip, each change followed by a next call with the same passport. In Chromium I tried the gaps that README.md names, a pasted list of six with shares and their call note, removal and Undo, eight Undos at once, 150 random steps, and the summary at 1280, 600 and 390 pixels. I found nothing wrong with the totals, the shares, the call note, Undo or the layout.

Each bug was seen on the page. Names are given as booking, then passport. Unless a case says otherwise, the answers are **Never changed**, **Same date** and **Only our flights**.

### Bugs, worst first

1. **The start of a surname is taken for a title, so another traveler gets the booking.**
   - Input: MASTERSON/DAVID MR, and Son/David.
   - Right: six letters differ, so it needs a document and the same date of birth. The Policy sheet only allows a joined title on the given names, and ADAMS/JO is rightly counted against Ada/Jo.
   - Seen: "0 letters changed", "MASTER, MR isn’t part of the name" and **No change is needed**, with no question at all. For Song/David it counts one letter, and enters SONG/DAVID for nothing.

2. **A caller who has paid to get her hyphenated name on the booking is then told to buy a new fare.**
   - Input: DUPONT/JEAN MR, and Dupont/Jean-Pierre, with **Uses both names**. That costs $30, and enters DUPONT/JEAN PIERRE. Press **Next call on this booking**, and type the same passport.
   - Right: **No change is needed**, as on a new call with those two names. Only a hyphen differs. The check for a booking that's "at most a misspelling of its original" shouldn't apply, since the page itself counted six letters and took a document.
   - Seen: it asks for a document again. With **No document**, it says **This booking can’t be transferred**, and offers a new fare for DUPONT/JEAN PIERRE, the very name that's booked.

3. **Two swapped letters count as two changes if the first has an accent such as Ü, Ö or Å.** So a dropped accent can cost a fee or the booking.
   - Input: ZO/ALI, and Öz/Ali. Or MLULER/JRUGEN, and Müller/Jürgen.
   - Right: one letter and two letters, and a free correction, just as for Oz/Ali and Muller/Jurgen. The Policy sheet says that two neighbors in the wrong order count as one, and SPEC.md that formatting never incurs a fee.
   - Seen: two letters and four, and neither is taken as a misspelling. Each costs $30 with a document, and is refused without one.
   - It can also put a new misspelling on the ticket. AGEURO/SERGIO, for Agüero/Sergio, should become AGUERO/SERGIO. The page enters and reads back AGUEERO/SERGIO.

4. **A single name that's written twice is refused over one wrong letter in one copy.**
   - Input: SUKARNI/SUKARMI, and the single name Sukarni.
   - Right: one letter, and a free correction. The Policy sheet takes a single name written twice as formatting, and SUKARMI/SUKARMI, which is further off, is corrected for nothing.
   - Seen: "7 letters changed". It costs $30 with a document, and is refused without one.

5. **A second correction is free if the first added a hyphenated part of the first name.**
   - Input: KIM/MIN, and Kim/Min-Ji, which is corrected for nothing. Press **Next call on this booking**, and type Kim/Min-Jin.
   - Right: $25. The first call counted two letters, so this is a repeat, as it is for Kim/Minji and then Kim/Minjin.
   - Seen: the fee is "None", and the caller is told that there's no charge.

### For the owner to decide

These look deliberate, and README.md names most of them, but each can hurt somebody.

**A booking can reach someone else.**

- **Should a cut be left alone once a booking has been renamed?** FEATHERSTONEHAUGH/ALEXAND, first booked as SMITH/ALEXANDRA, is left alone for Alexander with no date of birth. It's also left for Alexandros when it was only corrected, from FEATHERSTONEHAU/ALEXANDRA. That goes against SPEC.md's rule on small corrections.
- **Should all formatting ask about earlier changes?** On a new call, SMITH/JOANN is left alone for Jo Ann with no question, though it may have been corrected from ANN.
- **Should a title that's joined to the given names need the date of birth,** as a joined initial does? KHAN/NASIR is left alone for Khan/Na, and SMITH/ADAMS for Smith/Ada. So is LORD/JOHN for the single name John.
- **Is a dropped first word, or a filler, a misspelling?** SMITH/TOM ANN is corrected to Smith/Ann, and WANG/FNU to Wang/Fan, with only the same date of birth.
- **Should a near match with another traveler be asked about?** Maria's passport corrects SMITH/MARIO, though SMYTH/MARIA is listed, unchecked.
- **Should a pasted line confirm part of a first name?** SMITH<<MARY<ANN confirms SMITH/MARY, though she may be Mary-Ann.

**A fair caller can be charged, refused or misnamed.**

- **What if a slip happens to spell a title?** WAHYUNI/SIR for Sri is one swap, and VAN DR BERG/ANA for van der Berg/Anna is two letters. They count as three and four, and both are refused without a document. So is SMITH/MRSKATHERINE for Catherine.
- **What if a passport's name begins with a title's word?** JONSE/SIR MICHAEL, for the given names Sir Michael, is entered as JONES/MICHAEL.
- **Should swapped fields need the certificate again?** JANE/JONES, first booked as SMITH/JANE, is refused for Jones/Jane without it.
- **Should these be formatting?** WOLFESCHLEGELSTEINHA/MRHU for Hubert, and JOHN M DP for John Michael David Paul, each count two letters. So with a partner flight they'd cost $50.
- **Should a marriage be offered here?** It isn't for SMITH/JANEMARIE and Jones/Jane, or for JAYNE/SMITH and Okafor/Jane.

**Who shares the reissue?** The ticket divides it among everybody whose name is changed. The page leaves out a move of fields and an undone change, to keep them free. So one spelling correction and one undone change pay $50 and $0, where the ticket's words give $25 each.

## 2027-01-09, at c7ed9f2

This review looked where the one above didn't, and repeats none of its findings. Through the page's rules, I ran about 130 hand-picked calls and 37,000 made-up ones: marriages, strangers, two slips at once, second corrections, a second agent after the system has cut the new name, pasted passport lines, and single names with fillers and titles. In Chromium I tried changing earlier answers, twins, two Undos with the same words, Undo while a dialog is open, and dark mode on a phone. Marriages, pasted lines and the second agent's call showed nothing wrong.

Each bug was seen in Chromium. Names and the usual answers are as above.

### Bugs, worst first

1. **A person with a single name is charged or turned away if the system has cut the filler short.**
   - Input: MUHAMMAD RIZKY PUTRA/UNKNOW, which is UNKNOWN cut at 24 letters, and the single name Muhammad Rizky Putra. Or MUHAMMAD RIZKY PRATAMA/MR FN, and Muhammad Rizky Pratama.
   - Right: **No change is needed**. The name matches letter for letter, and the filler and the cut are both the system's. SPEC.md says that those never incur a fee. The page does leave …/UNKNOWN alone, and the cut repeat …/MUHAMM.
   - Seen: six letters and two, and neither is taken as a misspelling. With **No document**, it says **This booking can’t be transferred**, and offers a new fare. With a document, the first costs $30.

2. **The original's fields can vanish at the first key that's typed in them, and the booking goes to another traveler.**
   - Input: SMITH/JOANN, and Smith/Jo Anne. Answer **Changed before**, with SMITH/ANNE. Mend the passport to Jo Ann, and the page asks for a document. Now select the original's given names, and type ANN over them.
   - Right: the fields stay, the original is SMITH/ANN, and a document is still needed. That's what happens if the E is deleted instead, and **No document** is then refused.
   - Seen: after the A, all the questions go, the NN is lost, and the outcome is **No change is needed**. The call note tells the next agent "First booked as: SMITH/A". The original can't be reached again without changing one of the two names. Pressing **Never changed** by mistake at that point hides the questions too, so it can't be taken back.

3. **A title that's joined to the first name is counted if a suffix or a middle name follows.**
   - Input: SMITH/JOHNMR JR, and Smith/John Jr., with **Has a partner flight**. Or SMITH/JOHNMR A, and Smith/John Andrew.
   - Right: **No change is needed**, as for JOHN MR JR and JOHNJRMR. The Policy sheet never counts these titles, "even when joined to the given names".
   - Seen: "Remove M · Remove R", and a fee of $50. With two real slips, SMYTH/JONMR JR counts four letters, and is refused without a document.

4. **A second correction is free if it changes the same letter that the first did, in another place.**
   - Input: SMYTH/BRIAN, and Smith/Bryan, which is corrected for nothing. Press **Next call on this booking**, and type Smith/Brian. Or on a new call, GONZALES/MARIA, first booked as GONSALEZ/MARIA, and Gonzalez/Maria.
   - Right: $25, since each booking's spelling has been corrected before. It's charged if the first passport is Smith/Brien.
   - Seen: the fee is "None", and the caller is told that there's no charge.

5. **The page can say that a pasted list was taken when it was thrown away.**
   - Input: correct SMYTH/JOHN to Smith/John, and press **Next call on this booking**, **New call** and **Paste a list**. Paste `1.LI/AN 2.LI/BO`. With the dialog open, press the newest **Undo**, and then **Replace the travelers**.
   - Right: the list is refused with a reason, since the call that came back is locked.
   - Seen: the dialog closes with "The travelers were replaced", but SMITH/JOHN is still the only traveler, and the list is gone.

### For the owner to decide

**A booking can reach someone else.**

- **Should the last letter of a full line pass for a cut title, with no question?** FEATHERSTONEHAUGH/ANDREAS is left alone for Andrea, since S may begin SIR. Neither the history nor the date of birth is asked.
- **Can a booking of more than 24 letters have been cut?** RODRIGUEZ HERNANDEZ/CHRISTIAN has 27, and is left alone for Christiana with no date of birth. PAPAKONSTANTINOPOULOS/ANDREAS has 28, and is left alone for Andrea.
- **May a missing first name borrow its letters from the middle name?** SMITH/MARGARET is a free misspelling of Smith/Mia Margaret, since its M and A are taken as half of Mia.

**A fair caller can be charged, refused or misnamed.**

- **Should a twin be told that his passport is his sister's?** On SMITH/PAULA and SMYTH/PAUL, Smith/Paul Anthony fits both, and the date of birth is truly the same. So his surname can't be corrected, even once Paula's own passport has been checked.
- **Should Next call carry the name as the system cuts it?** FEATHERSTONEHAUHG/ALEXAND is corrected for Featherstonehaugh/Alexandra, and carried over with all 26 letters. Alexandria then costs $25, though the system would hold the same 24 letters. A new call on the cut name needs no change.
- **Should these be formatting?** SZUECS for Szűcs spells out an accent, and LNU/FNU SUKARNI for Sukarni has a filler in each field. With a partner flight, each costs $50.
- **Should undoing a change bring back a middle name?** SMITH/JON, first booked as SMITH/JOHN MICHAEL, is entered as SMITH/JOHN, while the caller is told that the name is being put back.
- **Should the outcome keep words whole, as the summary does?** On a phone of 360 pixels or less, FEATHERSTONEHAUGH/ALEXANDRA breaks inside ALEXANDRA under "Enter the name as".
