# Reviews

## 2027-01-08, of 0c896c6

I read the code and its claims, and tried the page in page tests and as built, in Chromium:

- 130 random drafts, changes of cases, shipments, cancellations, orders, top-ups and write-offs. Stock's figures, the reviews' figures and the refusals all agreed with a separate model, and no transfer broke a rule.
- Odd numbers in Change cases, odd names and faulty rows in the sheets, and ticks through searches and Undo.
- Replacing everything and getting it back, backups that were cut short, two tabs, full storage, and windows from 320 to 1,280 px wide.
- A chain of 582 stores and 300 products, with 14,659 transfers. No step took over 4 s.

"After the example" below means the sample, after **Try that move** and **Apply the draft**.

### Bugs

**1. After a save has failed, Undo erases what another tab has saved, with no warning.**

- **Input:** in tab A, click Try that move, and open tab B. Apply the draft in A while storage is full (`set_storage_full` in a test), so that A warns that it couldn't save. With room again, count Baked beans at Wick as 5 in B, which saves. Click Undo in A.
- **Right answer:** the count stays 5. README.md says that Undo lasts only until another tab makes a change.
- **What it did:** the count went back to 87. Neither tab said anything, and B's Undo was disabled, so the count was gone.
- It needs no forced fault. On the chain of 582 stores, write off all the stranded rows in A, which is too large to save, as README.md says. Count an item as 99 in B, and click Undo in A. The count was 12 again, even after a reload.
- If A edits in place of Undo, as by shipping a transfer, that's accepted, though README.md says that an edit is refused while another tab's change isn't showing. A never shows B's change, and doesn't save its edits even once there's room. It does go on warning that they aren't saved.

**2. Change cases says that a transfer is no longer open when it still is.**

- **Input:** after the example, count Bodyboard at Cromer as 4. Search Transfers for "not needed", as Stock suggests, tick No. 1, and open Change cases. In another tab, change No. 1 from 3 cases to 2.
- **Right answer:** the form stays, and points out the change. README.md says so, and keeps "no longer open" for a transfer that was closed.
- **What it did:** the dialog said "No. 1 is no longer open", and dropped the form. No. 1 was still open with 2 cases, so a planner could tell a store that it's off. Counting Cromer as 0 in the other tab does the same, though that doesn't change the transfer at all.

**3. Searching for a transfer's number as it's shown finds nothing.**

- **Input:** after the example, search Transfers for "No. 7".
- **Right answer:** the Paddleboard transfer, whose row says "No. 7". README.md says that the search finds the numbers under the product.
- **What it did:** it showed no rows. "7" alone finds it, among 25 rows.

**4. On a phone that's held sideways, the Data link is out of sight.**

- **Input:** open Data at 844 by 390 px.
- **Right answer:** all nine links show, as README.md says they do on a phone. The ticket only asked for 390 px wide, which works.
- **What it did:** the links were down the side, and ended at History.

### For the owner to decide

- **Typing in Change cases adds to the old number.** After the example, count Paddleboard at Torquay as 50, open Change cases on No. 7, and press 1 and Enter. It now sends 21 cases, worth £4,956.00, and is marked "19 cases not needed". The ticket says "to type over". Should the 2 be selected?
- **A low count can cancel a transfer that would still fit.** After the example, count Bodyboard at Torquay as 11. No. 3 (12 units) has to go, but No. 5 (8 units) goes too, since it's newer. Both are named. Should one that fits be kept?
- **A misspelled `extra_cases` column is ignored without a word.** A products sheet with the heading "Extra cases", and 9 for Paddleboard, is imported, and leaves it at 2. Should an import name the columns that it skipped?
- **A new search drops the earlier ticks.** In Stores, search for Wick and tick it, then search for Tenby and tick it. The button says "Move 1 store". Transfers loses its ticks in the same way. Should ticks outlast a search?
