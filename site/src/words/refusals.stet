// Says why a change was refused.
import ../rules/desk { EditRefusal, FareRefusal, SignatureRefusal, longest_name, longest_reason }
import ../rules/fares { Fare }
import ../rules/roster { RosterRefusal }

pub fn of_fare(refused: FareRefusal, fare: Fare) -> Text {
  match refused {
    :no_code => "Give the fare a code in its form."
    :code_taken => "A fare with the code {fare.code} is already on sale. Choose another code."
    :blocked => "No trip can use this fare, so it can't go on sale."
  }
}

pub fn of_edit(refused: EditRefusal) -> Text {
  match refused {
    :changed_meanwhile => "This fare has changed since it was opened here, perhaps in another tab. Cancel, and edit it again."
    :no_longer_listed => "This fare has been withdrawn or given another code since it was opened here, so the edit can't be saved."
  }
}

pub fn of_signature(refused: SignatureRefusal) -> Text {
  match refused {
    :no_name => "Enter the name of whoever approves it."
    :no_reason => "Say why it should be approved in spite of the findings."
    :long_name(length) => too_long("The signer's name", longest_name, length)
    :long_reason(length) => too_long("A reason or a note", longest_reason, length)
  }
}

fn too_long(what: Str, limit: Int, length: Int) -> Text {
  "{what} can have at most {limit} characters, and this one has {length.with_commas()}."
}

pub fn of_roster(refused: RosterRefusal) -> Text {
  match refused {
    :too_many => "There can be at most 20 travelers."
    :name_taken => "Another traveler has that name."
    :no_business => "There has to be at least one business traveler."
    :no_vacationer => "There has to be at least one vacationer."
    :changed_meanwhile =>
      "Another tab has changed or removed this traveler since they were opened here."
  }
}
