// Reads the library's inputs from text: a plan from JSON, and results and tenures from CSV.

import csv
import json
import ./plan { Plan }
import ./results { Figures }
import ./tenures { Tenure }

// An unknown name is refused, since a misspelled hurdle would otherwise be no hurdle at all.
pub fn read_plan(text: Str) -> Plan { json.decode_strict<Plan>(text) }

pub fn read_results(text: Str) -> List<Figures> { csv.decode<Figures>(text, ',') }

pub fn read_tenures(text: Str) -> List<Tenure> { csv.decode<Tenure>(text, ',') }
