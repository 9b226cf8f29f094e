# Notes

## Open questions
SPEC.md is a brief, so these were decided without the owner.
- **What makes a bulletin newer?** The issue time that its forecaster wrote in it, and not the order of arrival. At the same instant, an ending beats a start or an extension, an upgrade beats a cancellation of the weaker warning, and the later of two ending times wins.
- **May a newer bulletin bring a warning back?** Yes, in the counties that it names. Only a late one can't.
- **What if an upgrade arrives after a newer bulletin canceled the weaker warning?** The stronger one starts, as it would have if the two had arrived in order. Nobody canceled it, and hiding it would be the worse mistake. The forecaster is told `late` for that county, though the stronger warning goes on the air.
- **What if an upgrade arrives when its stronger warning is already over, or was canceled by a newer bulletin?** It still ends the weaker one, as it would have if it had arrived on time. So a screen gets `DROP … upgraded` with no SHOW, since there's no stronger warning left for rule 5 to show.
- **What is stronger?** A higher level, whatever the hazard. To replace a warning with another of the same level, start one and cancel the other.
- **May a warning whose issue time is still ahead be canceled?** Not until a minute before that time, since an earlier CANCEL is `late` and one that's dated then gets `ERR future`. It only arises if the broker's clock and the forecaster's were both fast, and have been put right. The alternative is to accept a bulletin from the future when it overrules such a one.
- **Should a screen need a token?** It doesn't, so strangers can take every guest's place, or with very large boards the memory, and keep new screens out. Forecasters still get in.
- **What is "the same warning" on the ticker?** The same hazard and level. Viewers don't see a warning's number, so two groups that differed only by it would read as a repeat.

## Rules that must always hold
1. Canceling a warning for one county leaves it standing in the others.
2. A late bulletin never revives something that a newer one ended. The order in which bulletins arrive makes no difference.
3. A screen that has just connected shows exactly the same warnings as one that was listening all along.
4. A screen shows every warning in force in its counties and nothing else, and is sent only what changed there.
5. An upgrade never weakens a warning, and a screen gets the stronger one before it loses the weaker.
6. The ticker names each warned county under the right warning and ending time, once.
7. Only a forecaster can publish, and a bulletin that got `OK` survives a crash.

## Other rules
- START and EXTEND have the same effect, since either may arrive first. So an EXTEND can start a warning, or bring its end forward.
- An UPGRADE starts the stronger warning in every county that it names, even one that never had the weaker.
- A warning is in force from the arrival of its bulletin until just before its ending time. A bulletin that arrives after its own ending time is accepted, and still overrules older ones.
- Expiry goes by the machine's clock. If that's set back, a warning whose end is ahead again returns to every screen, unless it has been forgotten.
- A screen that reads slowly skips ahead to what's in force, so it may never see a warning that has already ended. One that holds up an update for a minute by not reading is disconnected.
- To change its counties, a screen reconnects. One that closes its sending side is disconnected.
- Screens and forecasters may stay silent for any time. Any other client is dropped after a minute of silence.
- Screens, and strangers who have sent anything but LOGIN, are guests. They may have all but 16 of the connections, or half if there are fewer than 32.
- A screen whose board doesn't fit in the memory that's left is disconnected without a reason.
- A request only counts once its line ending has arrived. A client that leaves a line unfinished for 30 seconds is dropped, even a screen that's getting updates, and a line that's cut off changes nothing and gets no reply.
- A wrong token ends the connection, even one that had logged in. Other people's wrong guesses don't lock out a forecaster whose token has at least 16 characters.
- The ticker is in order of level, strongest first, then hazard, then ending time. Counties are in alphabetical order.
- There's no list of counties or hazards, so a misspelled name is just another name.
- What a bulletin ruled takes up room until 30 days after it was issued, and for as long as it's among the newest 100,000 pairs. When the store is full, a bulletin that names any new pair of a warning and a county is refused whole, and the others still work.
