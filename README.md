# boxsearch
Looks for the lowest value of a bumpy black-box function by dividing its range into ever smaller
boxes, with no randomness or derivatives.
