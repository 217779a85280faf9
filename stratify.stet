// Divides records that have several labels into folds, for training, testing or cross-validation.

pub module

import ./shares

pub type BadShares = shares.BadShares
