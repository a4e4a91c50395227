It rained all the way to the island. The ferry’s café had run out of
everything but tea.

The harbor was smaller than she remembered.
