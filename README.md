# Apologies to the Duchess

A game for the terminal. Your trousers split at the reception, and now there are letters to write.
