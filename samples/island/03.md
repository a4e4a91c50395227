# Part Two

## Morning

She stayed.
