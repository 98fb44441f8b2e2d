// Rules, as their author wrote them.

import ./condition { Condition }

pub data Rule { name: Text, condition: Condition }
