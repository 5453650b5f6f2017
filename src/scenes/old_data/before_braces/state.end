
459427640 5248 13 2 4584
