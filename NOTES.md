# Notes

## Open questions about the spec
- **What are "badly placed" marks?** Taken both ways. A fit is refused if the marks are bunched, nearly in a line or all to one side, and also if a mark isn't where its published coordinates say.
- **Does a measurement after a bump fail, or only say so?** It says so. Angles and distances are still true, so they're returned. Coordinates aren't, so they're left out.
- **Does each caller get an instrument?** No. There's one, as in the field, so that a setup outlives a dropped connection and a second caller can bump the tripod.
- **Should the motors take time?** They don't. Only the assistant's walk and the tracker run in real time.

## Rules that must always hold
1. I never get a distance through a tree or a fence.
2. I never get a distance while the instrument is out of level.
3. A position fit from badly placed marks is refused.
4. Once the tripod is bumped, every measurement says that the setup is invalid, and gives no coordinates, until I redo it from new sights.
5. Measuring with the telescope flipped both ways cancels the alignment errors.
6. If the instrument may have locked onto the wrong reflector, I'm warned.
7. After a good setup, the coordinates that I get are where the reflector really is.
