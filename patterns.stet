// Patterns that grow on any network from messages between neighbors, and heal after damage.

pub module

import ./graph

pub type NodeId = graph.NodeId
pub type NodeError = graph.NodeError
