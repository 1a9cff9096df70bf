// The lines that extend the number of an item, as 1.1 does under item 1.
