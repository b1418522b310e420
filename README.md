# Relief Convoy Rounds

`convoy` plans a day's delivery rounds for relief trucks. So far it only reads its input.
