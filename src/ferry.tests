// The people in the scenes. A scene starts on Monday 2027-03-01, at 10:00 in Norway.
import server/scenarios { TestClient }
import ../share/shifts { Shift }
import ./people { invited }

pub data Sailor { client: TestClient, id: Text }

pub fn hire_cook(name: Str = "Kari") -> TestClient { invited(name, :cook).0 }

pub fn hire(name: Str, shift: Shift = :a) -> Sailor {
  (client, id) = invited(name, :crew, shift)
  Sailor { client, id }
}
