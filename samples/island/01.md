# Part One

All ships come home.

## The Letter

### Dawn

The letter came on a Tuesday.

### Noon

Zoë read it twice, and burned it.
