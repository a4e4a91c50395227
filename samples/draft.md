# Dedication

For Ann.

# The Letter

The letter came on a Tuesday. Zoë read it twice, then put it under the
clock.

“Who’s it from?” her mother asked.

# The Crossing

It rained all the way to the island. The ferry’s café had run out of
everything but tea, and Zoë drank three cups—she didn’t like tea.

* * *

The harbor was smaller than she remembered. So was the house.

“You came,” said Émile. “I wasn’t sure… I hoped you would.”

# Morning

She stayed.

# My Notes

Check the tides before this goes out.
