# Notes

## Open questions
- **Should a correction go through while a waiting bundle would overwrite it?** The spec only says that someone has to confirm. Here the correction is refused until its transaction confirms the overwrite or cancels the bundle. The other choice, to hold the bundle back, could miss a release while nobody is watching.
- **Who may preview or confirm?** The spec has no accounts. Anyone who can read the store's folder can preview, and an author's name is taken on trust. Give ordinary readers only the output of `read`.

## Rules that must always hold
1. A reader never sees a bundle before its time.
2. From its time on, a reader sees all of a bundle, even if nothing was running when that time came.
3. No page links to an unpublished story, now or at any scheduled moment.
4. A scheduled write never replaces a correction that was made after it, unless someone confirmed that.
5. A transaction happens whole or not at all, and one that's refused changes nothing.
6. A transaction that was reported as committed survives a kill or a power cut, and running its script again doesn't commit it twice.
