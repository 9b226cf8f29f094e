# Warnings Still in Force
A weather bulletin broker. Forecasters start, extend, cancel and upgrade warnings over TCP. The broker follows each warning county by county, and tells each screen what has changed in its own counties, with a ticker line for viewers.

## Running it
    stet build
    export TOKEN=$(od -An -N16 -tx1 /dev/urandom | tr -d ' ')
    FORECASTERS=ann:$TOKEN tmp/main --listen 127.0.0.1:7400 --data data &

`FORECASTERS` lists `name:token` pairs, separated by commas. Anyone who can connect may subscribe. There's no TLS, so keep the broker on a network that you trust.

Once it says that it's listening, try this in bash:

    at() { date -u -d "$1" +%FT%TZ; }
    exec 3<> /dev/tcp/127.0.0.1/7400 4<> /dev/tcp/127.0.0.1/7400
    echo "SUBSCRIBE adams,boone" >&3
    echo "LOGIN $TOKEN" >&4
    echo "START tornado.watch.1 $(at '-9 min') $(at '2 hours') adams,boone,clay" >&4; sleep 1
    echo "UPGRADE tornado.watch.1 tornado.warning.1 $(at now) $(at '30 min') boone" >&4
    timeout 1 cat <&3

At noon, the screen reads:

    OK
    TICKER NO WARNINGS IN FORCE
    SHOW adams tornado.watch.1 2027-01-09T14:00:00Z
    SHOW boone tornado.watch.1 2027-01-09T14:00:00Z
    TICKER TORNADO WATCH until Jan 9 14:00Z: ADAMS, BOONE
    SHOW boone tornado.warning.1 2027-01-09T12:30:01Z
    DROP boone tornado.watch.1 upgraded
    TICKER TORNADO WARNING until Jan 9 12:30:01Z: BOONE | TORNADO WATCH until Jan 9 14:00Z: ADAMS

## The protocol
A request is one line of up to 64 KB. `PING` gets `PONG` at any time.
- A **warning** is `hazard.level.number`. From weakest to strongest, the levels are `advisory`, `watch`, `warning` and `emergency`.
- **Counties** are separated by commas. The name of a county or a hazard is up to 40 ASCII letters, digits, `_`, `-` or `'`, in any case. The ticker shows `_` as a space.
- **Times** are in RFC 3339. The broker writes them in UTC.

### Forecasters
    LOGIN token
    START warning issued until counties
    EXTEND warning issued until counties
    CANCEL warning issued counties
    UPGRADE warning stronger-warning issued until counties

For each warning in each county, the bulletin with the latest `issued` time decides, whenever it arrives. So it's always safe to send one again. EXTEND gives the counties that it names a new ending time, and may add new ones. `until` has to be in the 30 days after `issued`, and `issued` at most a minute ahead of the broker's clock.

The reply comes once the bulletin is on disk, and says what it did, as in `OK changed=clay unchanged=boone late=adams`. In a `late` county, another bulletin overrules this one, or one half of this upgrade.

### Screens
`SUBSCRIBE counties` gets `OK` and an update with all that's in force there, and then another update whenever that changes. A screen starts out empty on each connection. An update is any number of SHOW lines, then any number of DROP lines, and always a TICKER line last.

    SHOW county warning until
    DROP county warning canceled|upgraded|expired
    TICKER text

### Errors
A refused request gets `ERR` and a word, and changes nothing. src/rejection.stet explains the words, apart from these:
- `full`: there's no room in memory, on the disk or in the store, which holds 250,000 pairs of a warning and a county.
- `down`: the bulletin may or may not have been saved, so send it again.
- `too_long` and `busy`: the line is over 64 KB, or there are too many connections.

The broker hangs up after `command`, `token`, `login`, `too_long` and `busy`.

## What's proved
These take the word of the library's store for how its tables work.
- A bulletin changes nothing in a county that it doesn't name.
- A bulletin never changes what a newer one ruled, so a late one revives nothing. Two bulletins leave the same result in either order.
- An upgrade is to a higher level. Each of its counties gets the stronger warning, unless a bulletin that's at least as new has ruled on that warning there.
- The changes that are worked out for a screen leave it with exactly the warnings in force in its counties, whatever it showed before, and include nothing that it already knew. So an old screen and a new one that catch up at the same moment show the same.
- The ticker's groups put a county under a hazard, level and ending time exactly when the screen has such a warning for it.
- What a bulletin ruled is only forgotten once neither it nor any older bulletin can be in force again, provided that the clock isn't then set back.

## What's only tested
- Reading requests, the replies to forecasters, and that only a forecaster can publish.
- That screens are woken for each change and expiry, and the text and order of their lines and of the ticker. The lines are compared with a plain model, on generated bulletins.
- That a confirmed bulletin survives a crash or a power failure, and that an upgrade is saved whole or not at all.
- Clients that act at once, a screen that stops reading, 200 screens, and a full store.
