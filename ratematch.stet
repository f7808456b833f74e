// Keeps a buffer between two independently clocked streams near its target fill.

pub module

import ./ledger

pub type Ledger = ledger.Ledger
