// The course that most tests of holds and sending start from.
import server/scenarios { TestClient }
import ./accounts { assistant, invited }
import ./steps { ask, new_skill }

// Ann, Bo and Cy are assistants, and Ida is an instructor.
pub data Lab {
  knots: Text,
  splices: Text,
  ann: TestClient,
  bo: TestClient,
  cy: TestClient,
  ida: TestClient,
  lea: TestClient,
  kim: TestClient,
}

pub const all_three: List<Text> = ["Lea: Knots", "Lea: Splices", "Kim: Knots"]

// Knots has a gap of 0 and Splices of 7, and `all_three` are waiting.
pub fn Lab.new() -> Lab {
  lab = Lab {
    knots: new_skill("Knots", 0),
    splices: new_skill("Splices", 7),
    ann: assistant("Ann"),
    bo: assistant("Bo"),
    cy: assistant("Cy"),
    ida: invited("Ida", :instructor),
    lea: invited("Lea"),
    kim: invited("Kim"),
  }

  for (learner, skill_id) in [(lab.lea, lab.knots), (lab.lea, lab.splices), (lab.kim, lab.knots)] {
    ask(learner, skill_id)
  }

  lab
}

pub fn Lab.observers(self) -> List<TestClient> { [@ann, @bo, @cy, @ida] }
